// P, Escape and M, and that a key acts once however long it's held.
import test_tabs { BrowserTab, wait }
import ./helpers { figure, is_muted, is_paused, start_day }

with test_tabs

test "Escape pauses and resumes, and leaving the tab pauses" {
  tab = start_day()
  tab.press("escape")
  expect is_paused(tab)
  tab.press("escape")
  expect not is_paused(tab)
  tab.hide()
  tab.show()
  expect is_paused(tab)
}

test "each shortcut toggles just its own thing, once, in play or in the menu, with Grip or not" {
  set_time_limit(120s)
  tab = start_day()
  var should_be_paused = false, should_be_muted = true
  for grip in [List<Text>(), ["shift"], ["c"]] {
    for key in grip { tab.key_down(key) }

    // Each key comes once in play and once in the menu.
    for key in ["m", "p", "m", "escape", "escape", "p"] {
      if key == "m" {
        should_be_muted = not should_be_muted
      } else {
        should_be_paused = not should_be_paused
      }

      tab.key_down(key)
      for _ in 0..3 {
        expect (grip, key, is_paused(tab), is_muted(tab))
          == (grip, key, should_be_paused, should_be_muted)
        tab.key_repeat(key)
      }

      tab.key_up(key)
    }

    for key in grip { tab.key_up(key) }
  }
}

test "in the menu, M mutes and leaves the game paused, and a P that's held resumes it once" {
  set_time_limit(120s)
  tab = start_day()
  tab.press("m")
  wait(1500ms)
  tab.press("p")
  expect not is_muted(tab)
  tab.press("m")
  wait(2s)
  expect is_muted(tab) and is_paused(tab) and figure(tab, "daylight") == "89 s"

  tab.key_down("p")
  for _ in 0..20 {
    expect not is_paused(tab)
    wait(100ms)
    tab.key_repeat("p")
  }

  expect not is_paused(tab) and figure(tab, "daylight") == "87 s"
}

test "P pauses while Shift is gripping" {
  tab = start_day()
  tab.key_down("shift")
  tab.press("p")
  expect is_paused(tab)
}

test "pausing, resuming and muting work whichever keys of play are held" {
  set_time_limit(120s)
  tab = start_day()
  for grip in [List<Text>(), ["c"], ["shift"]] {
    for others in [List<Text>(), ["left", "right", "up", "down", "w", "a", "s", "d", "space"]] {
      held = grip + others
      for key in held { tab.key_down(key) }
      was_muted = tab.attribute("Mute", "aria-pressed")
      tab.press("m")
      expect (held, tab.attribute("Mute", "aria-pressed") != was_muted) == (held, true)
      for key in ["p", "escape"] {
        tab.press(key)
        expect (held, key, is_paused(tab)) == (held, key, true)
        tab.press("escape")
        expect (held, key, is_paused(tab)) == (held, key, false)
      }

      for key in held { tab.key_up(key) }
    }
  }
}

test "an Escape that's held down leaves the game paused" {
  tab = start_day()
  tab.key_down("escape")
  tab.key_repeat("escape")
  expect is_paused(tab)
}

// Holds a key, and checks that its press changes the screen and that its repeats don't.
fn expect_one_press(tab: BrowserTab, key: Str) {
  before = tab.screen()
  tab.key_down(key)
  after = tab.screen()
  expect (key, after != before) == (key, true)
  for _ in 0..3 {
    tab.key_repeat(key)
    expect (key, tab.screen()) == (key, after)
  }

  tab.key_up(key)
}

test "a shortcut or a button acts once, however long its key is held" {
  set_time_limit(120s)
  tab = start_day()
  tab.key_down("c")
  for key in ["p", "escape", "escape", "escape", "m", "m"] { expect_one_press(tab, key) }
  for button in ["Mute", "Mute", "Pause", "Keep going", "Pause", "Choose a buffalo"] {
    tab.focus(button)
    expect_one_press(tab, "enter")
  }
}
