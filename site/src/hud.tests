import test_tabs { becomes_true, css, wait }
import ./helpers { advice, figure, hold_key, is_bird, position_of, provoke, scramble_to, start_day }

with test_tabs

test "a pecked tick leaves the hide, pays ten, and doesn't pay again" {
  tab = start_day()
  scramble_to(tab, position_of(tab, ".part-body > .tick.small:nth-child(1 of .tick)"))
  wait(400ms)
  pecked = 26 - tab.count(css(".tick"))
  expect pecked > 0 and tab.texts(css(".points")).has("+10")
  expect figure(tab, "ticks") == "{pecked} / 26" and figure(tab, "score") == "{pecked * 10}"
  wait(1s)
  expect tab.count(css(".points")) == 0 and figure(tab, "score") == "{pecked * 10}"
}

test "the warning names the move and the spot, and says what will happen to the bird" {
  tab = start_day()
  expect advice(tab)[0] == "Scramble to a tick"
  provoke(tab)
  expect advice(tab) == ["Shrug for the back!", "Stay to be launched, or grip to hang on."]
  tab.key_down("c")
  expect advice(tab)[1] == "Keep gripping, and you'll ride it out."
  tab.key_up("c")
  hold_key(tab, "left", 1200ms)
  expect advice(tab)[1] == "You're clear. Get onto the marked spot to be launched."
  wait(600ms)
  expect not is_bird(tab, "soaring") and tab.count(css(".shaken")) == 0
}

test "a swoop that's held too long ends in the dust, and the bird comes back" {
  tab = start_day()
  provoke(tab)
  expect becomes_true(2s, () => is_bird(tab, "soaring"))
  expect advice(tab)[0] == "Launched!"
  tab.key_down("down")
  expect becomes_true(5s, () => is_bird(tab, "dazed"))
  tab.key_up("down")
  expect advice(tab) == ["In the dust!", "Only the hide is ground. That cost 3.5 seconds."]
  wait(4200ms)
  expect is_bird(tab, "perching") or is_bird(tab, "tugging")
}

test "on a phone that's 320 pixels wide, the advice doesn't hide the clock" {
  set_time_limit(120s)
  tab = start_day()
  tab.resize(320, 568)
  expect not tab.bounding_box(css("#daylight")).overlaps(tab.bounding_box(css(".advice p")))
}
