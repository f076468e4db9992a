// The keys that steer, hop and grip. Those that pause and mute are in shortcuts.tests.
import test_tabs { css, wait }
import ./helpers {
  bird_on_body, bird_position, desktop, distance_rightward, hold_key, is_bird, let_view_settle,
  start_day,
}
import ./rules/vector { at }

with test_tabs

test "the bird scrambles while a key is held, and stays on its patch when that's let go" {
  tab = start_day()
  wait(100ms)
  start = bird_on_body(tab)
  tab.key_down("down")
  wait(1s)
  tab.key_up("down")
  wait(100ms)
  stop = bird_on_body(tab)
  expect stop.distance_to(start + at(0, 105)) < 12.0
  wait(700ms)
  expect bird_on_body(tab).distance_to(stop) < 0.3
}

test "each arrow and each of WASD steers its own way" {
  tab = start_day()
  hold_key(tab, "down", 500ms)
  ways = [
    ("w", "up", at(0, -21)), ("a", "left", at(-21, 0)), ("s", "down", at(0, 21)),
    ("d", "right", at(21, 0)),
  ]
  for (letter, arrow, way) in ways {
    for key in [letter, arrow] {
      start = bird_on_body(tab)
      hold_key(tab, key, 200ms)
      expect bird_on_body(tab).distance_to(start + way) < 6.0
    }
  }
}

test "WASD steers too, and letting go of one of two keys for the same way doesn't stop it" {
  tab = start_day()
  tab.key_down("a")
  tab.key_down("left")
  tab.key_up("left")
  wait(1s)
  expect bird_position(tab).x < -200.0
}

test "two keys steer on a slant, and no faster than one" {
  tab = start_day()
  wait(100ms)
  start = bird_on_body(tab)
  tab.key_down("right")
  hold_key(tab, "down", 1s)
  expect bird_on_body(tab).distance_to(start + at(74, 74)) < 12.0
}

test "the keys outrank the mouse, unless they cancel" {
  set_time_limit(120s)
  tab = start_day(window: desktop, frame_rate: 10)
  let_view_settle()
  tab.point_at(css(".scene"), 800.0, -650.0)
  tab.pointer_down()
  expect distance_rightward(tab, 300ms) > 20.0 and is_bird(tab, "scrambling")
  tab.key_down("left")
  expect distance_rightward(tab, 300ms) < -20.0
  tab.key_down("right")
  expect distance_rightward(tab, 300ms) > 20.0
}

test "Shift grips, and the bird can't be steered until it's let go" {
  tab = start_day()
  tab.key_down("shift")
  tab.key_down("right")
  wait(1s)
  expect is_bird(tab, "gripping") and (bird_position(tab).x + 120.0).abs() < 1.0
  tab.key_up("shift")
  wait(500ms)
  expect bird_position(tab).x > -80.0
}

test "Space hops, each further press spends a flap, and holding it spends none" {
  tab = start_day()
  tab.key_down("space")
  wait(100ms)
  tab.key_repeat("space")
  wait(100ms)
  expect is_bird(tab, "fluttering") and tab.count(css(".flap:not(.spent)")) == 3
  tab.key_up("space")
  tab.press("space")
  wait(100ms)
  expect tab.count(css(".flap:not(.spent)")) == 2
  wait(2s)
  expect tab.count(css(".flap")) == 0
}

test "a key that's pressed with Ctrl or Alt is left to the browser" {
  tab = start_day()
  for modifier in ["ctrl", "alt", "meta"] {
    tab.press("{modifier}+space")
    wait(100ms)
    expect is_bird(tab, "perching") or is_bird(tab, "tugging")
  }
}
