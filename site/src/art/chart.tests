import test_tabs { BoundingBox, BrowserTab, css, open_tab, wait }
import ../rules/herd { Buffalo }

with test_tabs

fn start_day_on(buffalo: Buffalo) -> BrowserTab {
  tab = open_tab("/")
  tab.set_frame_rate(10)
  tab.click("Mute")
  tab.click(buffalo.title)
  tab.click("Hop on")
  tab
}

// A gripping bird picks nothing.
fn sit_out_day(tab: BrowserTab) {
  tab.key_down("c")
  wait(93s)
  tab.key_up("c")
}

fn expect_apart(boxes: [BoundingBox]) {
  for i, box in boxes { expect boxes[..i].filter(other => other.overlaps(box)) == [] }
}

fn expect_nothing_hidden(tab: BrowserTab, tick_count: Int) {
  marks = tab.bounding_boxes(css(".mark"))
  labels = tab.bounding_boxes(css(".label"))
  expect marks.size == tick_count and labels.size == 15
  expect_apart(marks + labels)
}

test "after a day on Thunder, no tick's mark covers a name or a count" {
  set_time_limit(4m)
  tab = start_day_on(:thunder)
  sit_out_day(tab)
  tab.resize(1280, 720)
  expect_nothing_hidden(tab, 54)
}
