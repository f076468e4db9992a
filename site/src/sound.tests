import test_tabs { becomes_true, open_tab }
import ./helpers { is_bird, provoke, start_day }

with test_tabs

test "muting is remembered, and M undoes it" {
  set_time_limit(120s)
  tab = open_tab("/")
  tab.click("Mute")
  tab.reload()
  expect tab.attribute("Mute", "aria-pressed") == "true"
  tab.press("m")
  expect tab.attribute("Mute", "aria-pressed") == "false"
}

test "play goes on when the sound is turned on in the middle of it" {
  set_time_limit(120s)
  tab = start_day()
  tab.press("m")
  provoke(tab)
  expect becomes_true(2s, () => is_bird(tab, "soaring"))
  expect tab.browser_messages().is_empty()
}
