import test_tabs { BrowserTab, css, role, wait }
import ./helpers { figure, start_day }

with test_tabs

fn is_paused(tab: BrowserTab) -> Bool { tab.is_visible(role(:dialog, "Paused")) }

fn is_muted(tab: BrowserTab) -> Bool {
  tab.attribute(css(".tools [aria-label=Mute]"), "aria-pressed") == "true"
}

test "in the menu, M mutes and leaves the game paused, and a P that's held resumes it once" {
  set_time_limit(120s)
  tab = start_day()
  tab.press("m")
  wait(1500ms)
  tab.press("p")
  expect not is_muted(tab)
  tab.press("m")
  wait(2s)
  expect is_muted(tab) and is_paused(tab) and figure(tab, "daylight") == "89 s"

  tab.key_down("p")
  for _ in 0..20 {
    expect not is_paused(tab)
    wait(100ms)
    tab.key_repeat("p")
  }

  expect not is_paused(tab) and figure(tab, "daylight") == "87 s"
}

test "each shortcut toggles just its own thing, once, in play or in the menu, with Grip or not" {
  set_time_limit(120s)
  tab = start_day()
  var should_be_paused = false, should_be_muted = true
  for grip in [List<Text>(), ["shift"], ["c"]] {
    for key in grip { tab.key_down(key) }

    // Each key comes once in play and once in the menu.
    for key in ["m", "p", "m", "escape", "escape", "p"] {
      if key == "m" {
        should_be_muted = not should_be_muted
      } else {
        should_be_paused = not should_be_paused
      }

      tab.key_down(key)
      for _ in 0..3 {
        expect (grip, key, is_paused(tab), is_muted(tab))
          == (grip, key, should_be_paused, should_be_muted)
        tab.key_repeat(key)
      }

      tab.key_up(key)
    }

    for key in grip { tab.key_up(key) }
  }
}
