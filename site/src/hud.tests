import test_tabs { becomes_true, css, wait }
import ./helpers {
  advice, desktop, figure, grip_by_a_lump, hold_key, is_bird, position_of, provoke, provoke_at,
  scramble_to, spots_drawn, start_day,
}

with test_tabs

test "a pecked tick leaves the hide, pays ten, and doesn't pay again" {
  tab = start_day()
  scramble_to(tab, position_of(tab, ".part-body > .tick.small:nth-child(1 of .tick)"))
  wait(400ms)
  pecked = 26 - tab.count(css(".tick"))
  expect pecked > 0 and tab.texts(css(".points")).has("+10")
  expect figure(tab, "ticks") == "{pecked} / 26" and figure(tab, "score") == "{pecked * 10}"
  wait(1s)
  expect tab.count(css(".points")) == 0 and figure(tab, "score") == "{pecked * 10}"
}

test "the warning names the move and the spot, and says what will happen to the bird" {
  tab = start_day()
  expect advice(tab)[0] == "Scramble to a tick"
  provoke(tab)
  expect advice(tab) == ["Shrug for the back!", "Stay to be launched, or grip to hang on."]
  tab.key_down("c")
  expect advice(tab)[1] == "Keep gripping, and you'll ride it out."
  tab.key_up("c")
  hold_key(tab, "left", 1200ms)
  expect advice(tab)[1] == "You're clear. Get onto the marked spot to be launched."
  wait(600ms)
  expect not is_bird(tab, "soaring") and tab.count(css(".shaken")) == 0
}

test "a swoop that's held too long ends in the dust, and the bird comes back" {
  tab = start_day()
  provoke(tab)
  expect becomes_true(2s, () => is_bird(tab, "soaring"))
  expect advice(tab)[0] == "Launched!"
  tab.key_down("down")
  expect becomes_true(5s, () => is_bird(tab, "dazed"))
  tab.key_up("down")
  expect advice(tab) == ["In the dust!", "Only the hide is ground. That cost 3.5 seconds."]
  wait(4200ms)
  expect is_bird(tab, "perching") or is_bird(tab, "tugging")
}

test "on a phone that's 320 pixels wide, the advice doesn't hide the clock" {
  set_time_limit(120s)
  tab = start_day(window: (320, 568))
  expect not tab.bounding_box(css("#daylight")).overlaps(tab.bounding_box(css(".advice p")))
}

test "a stop by a lump brings advice, and following it cracks the crust, with flakes and points" {
  set_time_limit(120s)
  tab = start_day()
  [spot] = spots_drawn(tab, "crusted") else panic("Old Dozy has one crust")
  expect advice(tab)[1].ends_with("Stop by a lump to rap on it.")
  grip_by_a_lump(tab)
  expect advice(tab).first() != "Buried in mud"
  lumps = tab.count(css(".lump"))
  wait(5s)
  expect tab.count(css(".lump")) == lumps
  expect advice(tab) == ["Buried in mud", "Let go of Grip to rap on the crust."]

  tab.key_up("c")
  wait(100ms)
  expect advice(tab)
    == ["Rapping on the {spot.label}", "Keep at it until the buffalo cracks the crust."]
  expect becomes_true(2s, () => tab.count(css(".sights")) > 0)
  expect is_bird(tab, "rapping") and advice(tab)[0].ends_with("for the {spot.label}!")
  tab.key_down("c")
  wait(100ms)
  expect advice(tab)[0].ends_with("for the {spot.label}!") and tab.count(css(".flake")) == 0
  score = figure(tab, "score").to_int() else panic("that isn't a score")
  expect becomes_true(2s, () => tab.count(css(".flake")) > 0)
  expect tab.texts(css(".points")) == ["+50"] and figure(tab, "score") == "{score + 50}"
  expect tab.count(css(".lump, .cake")) == 0 and advice(tab).first() != "Buried in mud"
  wait(1s)
  expect tab.count(css(".flake")) == 0
}

test "a lump on the belly calls for a roll, and the back's second crack shows flakes but no points" {
  set_time_limit(120s)
  tab = start_day(frame_rate: 10)
  for points in [["+50"], List<Text>()] {
    provoke_at(tab, :belly)
    hold_key(tab, "c", 24s)
    scramble_to(tab, position_of(tab, ".part-body > .tick.fat"))
    wait(200ms)
    expect advice(tab)
      == ["Rapping on the belly", "Keep at it until the buffalo softens the crust."]

    provoke_at(tab, :back)
    tab.key_down("c")
    expect becomes_true(4s, () => tab.count(css(".flake")) > 0)
    expect tab.texts(css(".points")) == points and not spots_drawn(tab, "crusted").has(:back)
    tab.key_up("c")
  }
}

test "the opening advice lasts nine seconds, and the clock is marked late for the last ten" {
  set_time_limit(120s)
  tab = start_day(window: desktop, frame_rate: 10)
  tab.key_down("c")
  wait(8500ms)
  expect figure(tab, "daylight") == "82 s" and advice(tab).first() == "Scramble to a tick"
  wait(2s)
  expect figure(tab, "daylight") == "80 s" and advice(tab).is_empty()
  wait(69s)
  expect figure(tab, "daylight") == "11 s" and tab.count(css(".late")) == 0
  wait(1s)
  expect figure(tab, "daylight") == "10 s" and tab.count(css(".late #daylight")) == 1
}

test "a bird that hops after a roll on the back is told of its muddy wings, and has no flaps" {
  set_time_limit(120s)
  tab = start_day(window: desktop)

  // The back gets a shrug first, and then a roll.
  provoke_at(tab, :back)
  hold_key(tab, "c", 3s)
  provoke_at(tab, :back)
  expect advice(tab)[0] == "Mud roll for the back!"
  tab.key_down("c")
  expect becomes_true(3s, () => tab.count(css(".wallow")) == 1)
  expect becomes_true(8s, () => tab.count(css(".wallow")) == 0)
  tab.key_up("c")
  tab.press("space")
  wait(100ms)
  expect advice(tab) == ["Muddy wings", "You're slow, and can't flutter until it dries."]
  expect tab.count(css(".flap")) == 3 and tab.count(css(".flap.spent")) == 3
}
