// The page as a whole: how a day begins, that it stands up to rough use, and how it's laid out.
import test_tabs { BrowserTab, css, open_tab, wait }
import ./helpers { figure, is_bird, provoke, start_day }

with test_tabs

test "the day starts with the chosen buffalo's ticks, and all its daylight" {
  tab = open_tab("/")
  tab.click("Mute")
  wait(2s)
  tab.click("Thunder")
  tab.click("Hop on")
  expect figure(tab, "ticks") == "0 / 54" and tab.count(css(".buffalo.thunder .tick")) == 54
  expect figure(tab, "score") == "0" and figure(tab, "daylight") == "90 s"
  wait(2500ms)
  expect figure(tab, "daylight") == "88 s"
}

test "starting over scatters the ticks afresh" {
  tab = start_day()
  tick = tab.attribute(css(".part-body > .tick.fat"), "transform")
  tab.click("Pause")
  tab.click("Start over")
  expect tick is not none and tab.attribute(css(".part-body > .tick.fat"), "transform") != tick
}

test "a wind-up doesn't pass unseen while the page stalls" {
  tab = start_day()
  provoke(tab)
  tab.set_frame_rate(1)
  wait(5s)
  expect tab.count(css(".sights")) == 1 and not is_bird(tab, "soaring")
}

test "random clicking breaks nothing" {
  set_time_limit(120s)
  tab = open_tab("/")
  tab.set_frame_rate(10)
  tab.run_random_steps(40)
}

test "the title screen and the figures fit a small phone" {
  set_time_limit(120s)
  tab = open_tab("/")
  tab.resize(340, 600)
  expect not tab.bounding_box(css("header p")).overlaps(tab.bounding_box(css(".choices")))
  expect not tab.overflows_horizontally(css(".choices"))
  tab.click("Hop on")
  for pill in tab.bounding_boxes(css(".pill")) {
    expect not pill.overlaps(tab.bounding_box(css(".tools")))
    expect not pill.overlaps(tab.bounding_box(css(".advice")))
  }
}

fn expect_apart_in_any_window(tab: BrowserTab, selector: Str) {
  windows = [
    (280, 650), (320, 568), (360, 640), (390, 664), (568, 320), (641, 900), (667, 320), (1280, 800),
  ]
  for (width, height) in windows {
    tab.resize(width, height)
    boxes = tab.bounding_boxes(css(selector))
    for i, box in boxes {
      expect (width, boxes[..i].filter(other => other.overlaps(box))) == (width, [])
    }
  }
}

test "nothing covers a figure, a hint or a button during play, in a window of any shape" {
  set_time_limit(120s)
  expect_apart_in_any_window(start_day(), ".pill, .advice p, .tools button, .pad")
}

test "nothing covers the day's result, in a window of any shape" {
  set_time_limit(4m)
  tab = start_day(frame_rate: 10)
  wait(93s)
  expect_apart_in_any_window(tab, ".sunset :is(h1, #summary, figure, dl, footer), .tools button")
}
