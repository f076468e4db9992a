import test_tabs { css, open_tab, wait }
import ./helpers { bird_position, figure, hold_key }

with test_tabs

test "on the title screen the buffalo walks, and keys don't steer" {
  tab = open_tab("/")
  leg = tab.attribute(css(".part-fore_shin"), "transform")
  hold_key(tab, "left", 500ms)
  expect leg is not none and tab.attribute(css(".part-fore_shin"), "transform") != leg
  expect (bird_position(tab).x + 120.0).abs() < 1.0
}

test "on the title screen a pointer doesn't steer either" {
  set_time_limit(120s)
  tab = open_tab("/")
  tab.resize(1000, 800)
  tab.point_at(css(".scene"), 100.0, -400.0)
  tab.pointer_down()
  wait(1s)
  expect (bird_position(tab).x + 120.0).abs() < 1.0
}

test "the title screen outlasts its own day, and keeps no score" {
  set_time_limit(120s)
  tab = open_tab("/")
  tab.set_frame_rate(10)
  wait(92s)
  leg = tab.attribute(css(".part-fore_shin"), "transform")
  wait(500ms)
  expect tab.attribute(css(".part-fore_shin"), "transform") != leg
  expect tab.texts(css(".facts")) == ["26 ticks", "42 ticks", "54 ticks"]
}

test "records that can't be read don't stop the game" {
  set_time_limit(120s)
  tab = open_tab("/")
  tab.store(:local, "records", "[not json")
  tab.reload()
  expect tab.texts(css(".facts")) == ["26 ticks", "42 ticks", "54 ticks"]
  tab.click("Hop on")
  expect figure(tab, "ticks") == "0 / 26"
}
