import test_tabs { becomes_true, css, wait }
import ./helpers {
  advice, bird_on_body, bird_position, grip_by_a_lump, hold_key, is_bird, nearest_lump, numbers_in,
  position_of, provoke, scramble_to, start_day, transform_of,
}
import ./rules/vector { at }

with test_tabs

test "a spot glows more with each step on it, and no other does" {
  tab = start_day()
  expect tab.count(css(".itch")) == 0
  hold_key(tab, "right", 200ms)
  faint = numbers_in(tab, ".itch-back", "opacity")[0]
  hold_key(tab, "left", 200ms)
  expect numbers_in(tab, ".itch-back", "opacity")[0] > faint > 0.0
  expect tab.count(css(".itch")) == 1
}

test "the buffalo marks the tickled spot, winds up, and launches the bird" {
  tab = start_day()
  provoke(tab)
  expect tab.count(css(".shaken")) == 1 and tab.count(css(".target.shaken-back")) == 1
  sights = transform_of(tab, ".scene .part-body").undo(position_of(tab, ".sights"))
  expect sights.distance_to(at(-60, -415)) < 0.3

  wait(1200ms)
  expect not is_bird(tab, "soaring")
  expect becomes_true(600ms, () => is_bird(tab, "soaring"))
  expect tab.count(css(".shaken")) == 0 and tab.count(css(".itch-back")) == 0
}

test "a gripping bird is drawn on the same skin all through a roll in the mud" {
  tab = start_day()
  hold_key(tab, "down", 2600ms)
  provoke(tab)
  expect tab.count(css(".target.shaken-belly")) == 1 and tab.count(css(".shaken-far_ear")) == 1
  tab.key_down("c")
  wait(100ms)
  patch = bird_on_body(tab)
  var highest = 0.0, saw_mud = false
  for _ in 0..35 {
    wait(200ms)
    expect transform_of(tab, ".scene .part-body").apply(patch).distance_to(bird_position(tab)) < 0.5
    highest = min(highest, bird_position(tab).y)
    saw_mud = saw_mud or tab.count(css(".wallow")) == 1
  }

  expect highest < -250.0 and saw_mud and tab.count(css(".wallow")) == 0
}

test "the ring closes on its target all through the wind-up" {
  tab = start_day()
  provoke(tab)
  var radius = numbers_in(tab, ".sights circle", "r")[0]
  expect radius > 100.0
  for _ in 0..4 {
    wait(300ms)
    expect numbers_in(tab, ".sights circle", "r")[0] < radius - 15.0
    radius = numbers_in(tab, ".sights circle", "r")[0]
  }
}

test "a swipe for the rump marks the tail too, warns a bird that's on it, and throws it" {
  tab = start_day()
  hold_key(tab, "space", 50ms)
  hold_key(tab, "left", 650ms)
  scramble_to(tab, at(-345, -430))
  provoke(tab)
  expect tab.count(css(".target.shaken-rump")) == 1 and tab.count(css(".shaken-tail")) == 3
  expect tab.count(css(".shaken")) == 4
  sights = transform_of(tab, ".scene .part-body").undo(position_of(tab, ".sights"))
  expect sights.distance_to(at(-270, -412)) < 0.3

  hold_key(tab, "left", 1s)
  expect bird_on_body(tab).x < -410.0
  expect advice(tab) == ["Tail swipe for the rump!", "Stay to be launched, or grip to hang on."]
  expect becomes_true(1s, () => is_bird(tab, "soaring"))
}

test "a bird that's let go by a lump is seen to rap, and that lump alone shakes" {
  tab = start_day()
  grip_by_a_lump(tab)
  wait(5s)
  expect is_bird(tab, "gripping") and tab.count(css(".rapped, .knock")) == 0
  tab.key_up("c")
  wait(100ms)
  expect is_bird(tab, "rapping") and tab.count(css(".knock")) == 1
  expect tab.count(css(".lump")) > 1 and tab.count(css(".rapped")) == 1
  expect tab.count(css("{nearest_lump(tab).selector}.rapped .lump")) == 1
  tab.key_down("left")
  wait(100ms)
  expect is_bird(tab, "scrambling") and tab.count(css(".rapped, .knock")) == 0
}
