import test_tabs { BrowserTab, becomes_true, css, role, wait }
import ./helpers { bird_on_body, bird_position, figure, hold_key, is_bird, provoke, start_day }

with test_tabs

fn is_paused(tab: BrowserTab) -> Bool { tab.is_visible(role(:dialog, "Paused")) }

fn is_muted(tab: BrowserTab) -> Bool {
  tab.attribute(css(".tools [aria-label=Mute]"), "aria-pressed") == "true"
}

test "in the menu, M mutes and leaves the game paused, and a P that's held resumes it once" {
  set_time_limit(120s)
  tab = start_day()
  tab.press("m")
  wait(1500ms)
  tab.press("p")
  expect not is_muted(tab)
  tab.press("m")
  wait(2s)
  expect is_muted(tab) and is_paused(tab) and figure(tab, "daylight") == "89 s"

  tab.key_down("p")
  for _ in 0..20 {
    expect not is_paused(tab)
    wait(100ms)
    tab.key_repeat("p")
  }

  expect not is_paused(tab) and figure(tab, "daylight") == "87 s"
}

test "each shortcut toggles just its own thing, once, in play or in the menu, with Grip or not" {
  set_time_limit(120s)
  tab = start_day()
  var should_be_paused = false, should_be_muted = true
  for grip in [List<Text>(), ["shift"], ["c"]] {
    for key in grip { tab.key_down(key) }

    // Each key comes once in play and once in the menu.
    for key in ["m", "p", "m", "escape", "escape", "p"] {
      if key == "m" {
        should_be_muted = not should_be_muted
      } else {
        should_be_paused = not should_be_paused
      }

      tab.key_down(key)
      for _ in 0..3 {
        expect (grip, key, is_paused(tab), is_muted(tab))
          == (grip, key, should_be_paused, should_be_muted)
        tab.key_repeat(key)
      }

      tab.key_up(key)
    }

    for key in grip { tab.key_up(key) }
  }
}

fn is_blow_coming(tab: BrowserTab) -> Bool { tab.count(css(".threat")) == 1 }

type WayBack = p | escape | keep_going

fn resume(tab: BrowserTab, way: WayBack) {
  if way == :keep_going { tab.click("Keep going") } else { tab.press(way.name) }
}

test "a Shift that's held through a pause rides out the blow, however play is resumed" {
  tab = start_day()
  for way in WayBack.all {
    provoke(tab)
    patch = bird_on_body(tab)
    tab.key_down("shift")
    tab.press("p")
    resume(tab, way)
    expect is_blow_coming(tab) and becomes_true(2s, () => not is_blow_coming(tab))
    expect (way, is_bird(tab, "gripping")) == (way, true)
    expect bird_on_body(tab).distance_to(patch) < 0.3

    tab.key_up("shift")
    wait(100ms)
    expect not is_bird(tab, "gripping")
    tab.press("p")
    tab.click("Start over")
  }
}

test "a C that's pressed in the menu grips in time for a blow that's one frame away" {
  tab = start_day()
  provoke(tab)
  patch = bird_on_body(tab)

  // Play runs for one frame at a time, so the blow lands in the first frame after a pause.
  var frames = 0
  while is_blow_coming(tab) and frames < 100 {
    tab.press("p")
    tab.key_down("c")
    tab.press("escape")
    wait(50ms)
    tab.key_up("c")
    frames += 1
  }

  // The wind-up and the swing take 33 frames, and `provoke` may have used a few.
  expect 29 <= frames <= 33
  expect is_bird(tab, "gripping") and bird_on_body(tab).distance_to(patch) < 0.3
}

test "a C that's let go in the menu doesn't grip, and the blow launches the bird" {
  tab = start_day()
  provoke(tab)
  tab.key_down("c")
  tab.press("p")
  tab.key_up("c")
  tab.click("Keep going")
  expect tab.attribute("Grip", "aria-pressed") == "false"
  expect becomes_true(2s, () => is_bird(tab, "soaring"))
}

test "leaving the window lets go of C, and the arrows move the bird afterward" {
  tab = start_day()
  tab.key_down("c")

  // The page never hears that C was let go.
  tab.hide()
  tab.show()
  tab.click("Keep going")
  expect tab.attribute("Grip", "aria-pressed") == "false"
  hold_key(tab, "right", 500ms)
  expect bird_position(tab).x > -80.0
}
