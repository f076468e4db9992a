import test_tabs { BrowserTab, becomes_true, css, open_tab, role, wait }
import ./helpers { bird_position, figure, hold_key, is_bird, provoke, start_day }

with test_tabs

test "on the title screen the buffalo walks, and keys don't steer" {
  tab = open_tab("/")
  leg = tab.attribute(css(".part-fore_shin"), "transform")
  hold_key(tab, "left", 500ms)
  expect leg is not none and tab.attribute(css(".part-fore_shin"), "transform") != leg
  expect (bird_position(tab).x + 120.0).abs() < 1.0
}

test "the day starts with the chosen buffalo's ticks, and all its daylight" {
  tab = open_tab("/")
  tab.click("Mute")
  wait(2s)
  tab.click("Thunder")
  tab.click("Hop on")
  expect figure(tab, "ticks") == "0 / 54" and tab.count(css(".buffalo.thunder .tick")) == 54
  expect figure(tab, "score") == "0" and figure(tab, "daylight") == "90 s"
  wait(2500ms)
  expect figure(tab, "daylight") == "88 s"
}

test "a pause stops the clock, and forgets an arrow that was held" {
  tab = start_day()
  tab.key_down("right")
  wait(500ms)
  tab.press("p")
  position = bird_position(tab)
  wait(10s)
  expect bird_position(tab) == position and figure(tab, "daylight") == "90 s"
  tab.click("Keep going")
  wait(1s)
  expect figure(tab, "daylight") == "89 s" and not is_bird(tab, "scrambling")
}

test "Escape pauses and resumes, and leaving the tab pauses" {
  tab = start_day()
  tab.press("escape")
  expect tab.is_visible(role(:dialog, "Paused"))
  tab.press("escape")
  expect not tab.is_visible(role(:dialog, "Paused"))
  tab.hide()
  tab.show()
  expect tab.is_visible(role(:dialog, "Paused"))
}

test "after the Pause button has been used, Space still hops" {
  tab = start_day()
  tab.click("Pause")
  tab.click("Keep going")
  tab.press("space")
  wait(200ms)
  expect is_bird(tab, "fluttering") and not tab.is_visible(role(:dialog, "Paused"))
}

test "from a pause, the day can be started over or given up" {
  tab = start_day()
  hold_key(tab, "right", 3s)
  tab.click("Pause")
  tab.click("Start over")
  expect figure(tab, "ticks") == "0 / 26" and figure(tab, "daylight") == "90 s"
  tab.click("Pause")
  tab.click("Choose a buffalo")
  expect tab.is_checked("Old Dozy") and tab.is_focused("Hop on")
}

test "records that can't be read don't stop the game" {
  set_time_limit(120s)
  tab = open_tab("/")
  tab.store(:local, "records", "[not json")
  tab.reload()
  expect tab.texts(css(".facts")) == ["26 ticks", "42 ticks", "54 ticks"]
  tab.click("Hop on")
  expect figure(tab, "ticks") == "0 / 26"
}

test "muting is remembered, and M undoes it" {
  set_time_limit(120s)
  tab = open_tab("/")
  tab.click("Mute")
  tab.reload()
  expect tab.attribute("Mute", "aria-pressed") == "true"
  tab.press("m")
  expect tab.attribute("Mute", "aria-pressed") == "false"
}

test "play goes on when the sound is turned on in the middle of it" {
  set_time_limit(120s)
  tab = start_day()
  tab.press("m")
  provoke(tab)
  expect becomes_true(2s, () => is_bird(tab, "soaring"))
  expect tab.browser_messages().is_empty()
}

test "the title screen and the figures fit a small phone" {
  set_time_limit(120s)
  tab = open_tab("/")
  tab.resize(340, 600)
  expect not tab.bounding_box(css("header p")).overlaps(tab.bounding_box(css(".choices")))
  expect not tab.overflows_horizontally(css(".choices"))
  tab.click("Hop on")
  for pill in tab.bounding_boxes(css(".pill")) {
    expect not pill.overlaps(tab.bounding_box(css(".tools")))
    expect not pill.overlaps(tab.bounding_box(css(".advice")))
  }
}

test "random clicking breaks nothing" {
  set_time_limit(120s)
  tab = open_tab("/")
  tab.set_frame_rate(10)
  tab.run_random_steps(40)
}

test "a wind-up doesn't pass unseen while the page stalls" {
  tab = start_day()
  provoke(tab)
  tab.set_frame_rate(1)
  wait(5s)
  expect tab.count(css(".sights")) == 1 and not is_bird(tab, "soaring")
}

test "the title screen outlasts its own day, and keeps no score" {
  set_time_limit(120s)
  tab = open_tab("/")
  tab.set_frame_rate(10)
  wait(92s)
  leg = tab.attribute(css(".part-fore_shin"), "transform")
  wait(500ms)
  expect tab.attribute(css(".part-fore_shin"), "transform") != leg
  expect tab.texts(css(".facts")) == ["26 ticks", "42 ticks", "54 ticks"]
}

test "starting over scatters the ticks afresh" {
  tab = start_day()
  tick = tab.attribute(css(".part-body > .tick.fat"), "transform")
  tab.click("Pause")
  tab.click("Start over")
  expect tick is not none and tab.attribute(css(".part-body > .tick.fat"), "transform") != tick
}

test "on the title screen a pointer doesn't steer either" {
  set_time_limit(120s)
  tab = open_tab("/")
  tab.resize(1000, 800)
  tab.point_at(css(".scene"), 100.0, -400.0)
  tab.pointer_down()
  wait(1s)
  expect (bird_position(tab).x + 120.0).abs() < 1.0
}

test "P pauses while Shift is gripping" {
  tab = start_day()
  tab.key_down("shift")
  tab.press("p")
  expect tab.is_visible(role(:dialog, "Paused"))
}

test "pausing, resuming and muting work whichever keys of play are held" {
  set_time_limit(120s)
  tab = start_day()
  for grip in [List<Text>(), ["c"], ["shift"]] {
    for others in [List<Text>(), ["left", "right", "up", "down", "w", "a", "s", "d", "space"]] {
      held = grip + others
      for key in held { tab.key_down(key) }
      was_muted = tab.attribute("Mute", "aria-pressed")
      tab.press("m")
      expect (held, tab.attribute("Mute", "aria-pressed") != was_muted) == (held, true)
      for key in ["p", "escape"] {
        tab.press(key)
        expect (held, key, tab.is_visible(role(:dialog, "Paused"))) == (held, key, true)
        tab.press("escape")
        expect (held, key, tab.is_visible(role(:dialog, "Paused"))) == (held, key, false)
      }

      for key in held { tab.key_up(key) }
    }
  }
}

test "an Escape that's held down leaves the game paused" {
  tab = start_day()
  tab.key_down("escape")
  tab.key_repeat("escape")
  expect tab.is_visible(role(:dialog, "Paused"))
}

// Holds a key, and checks that its press changes the screen and that its repeats don't.
fn expect_one_press(tab: BrowserTab, key: Str) {
  before = tab.screen()
  tab.key_down(key)
  after = tab.screen()
  expect (key, after != before) == (key, true)
  for _ in 0..3 {
    tab.key_repeat(key)
    expect (key, tab.screen()) == (key, after)
  }

  tab.key_up(key)
}

test "a shortcut or a button acts once, however long its key is held" {
  set_time_limit(120s)
  tab = start_day()
  tab.key_down("c")
  for key in ["p", "escape", "escape", "escape", "m", "m"] { expect_one_press(tab, key) }
  for button in ["Mute", "Mute", "Pause", "Keep going", "Pause", "Choose a buffalo"] {
    tab.focus(button)
    expect_one_press(tab, "enter")
  }
}

fn expect_apart_in_any_window(tab: BrowserTab, selector: Str) {
  windows = [
    (280, 650), (320, 568), (360, 640), (390, 664), (568, 320), (641, 900), (667, 320), (1280, 800),
  ]
  for (width, height) in windows {
    tab.resize(width, height)
    boxes = tab.bounding_boxes(css(selector))
    for i, box in boxes {
      expect (width, boxes[..i].filter(other => other.overlaps(box))) == (width, [])
    }
  }
}

test "nothing covers a figure, a hint or a button during play, in a window of any shape" {
  set_time_limit(120s)
  expect_apart_in_any_window(start_day(), ".pill, .advice p, .tools button, .pad")
}

test "nothing covers the day's result, in a window of any shape" {
  set_time_limit(4m)
  tab = start_day(frame_rate: 10)
  wait(93s)
  expect_apart_in_any_window(tab, ".sunset :is(h1, #summary, figure, dl, footer), .tools button")
}
