// The menu, and what a pause stops, keeps and lets go of. The keys that pause are in
// shortcuts.tests, and the button is in tools.tests.
import test_tabs { BrowserTab, becomes_true, css, wait }
import ./helpers {
  bird_on_body, bird_position, figure, grip_by_a_lump, hold_key, is_bird, is_paused, provoke,
  start_day, transform_of,
}
import ./rules/vector { Transform, Vector }

with test_tabs

type WayBack = p | escape | keep_going

fn resume(tab: BrowserTab, way: WayBack) {
  if way == :keep_going { tab.click("Keep going") } else { tab.press(way.name) }
}

fn is_blow_coming(tab: BrowserTab) -> Bool { tab.count(css(".threat")) == 1 }

test "from a pause, the day can be started over or given up" {
  tab = start_day()
  hold_key(tab, "right", 3s)
  tab.click("Pause")
  tab.click("Start over")
  expect figure(tab, "ticks") == "0 / 26" and figure(tab, "daylight") == "90 s"
  tab.click("Pause")
  tab.click("Choose a buffalo")
  expect tab.is_checked("Old Dozy") and tab.is_focused("Hop on")
}

test "the menu explains mud, and its buttons stay in view in a small window" {
  set_time_limit(120s)
  tab = start_day()
  for (width, height) in [(1280, 720), (390, 800), (800, 360)] {
    tab.resize(width, height)
    tab.press("p")
    expect tab.texts(css("dialog dt"))[4..] == ["Crust", "Wet mud"]
    expect tab.has_text(css("dialog"), "Stop by a lump and rap")
    expect not tab.overflows_horizontally(css("dialog"))
    button = tab.bounding_box("Keep going")
    expect button.y + button.height < F64(height)
    tab.click("Keep going")
    expect not is_paused(tab)
  }
}

test "a pause stops the clock, and forgets an arrow that was held" {
  tab = start_day()
  tab.key_down("right")
  wait(500ms)
  tab.press("p")
  position = bird_position(tab)
  wait(10s)
  expect bird_position(tab) == position and figure(tab, "daylight") == "90 s"
  tab.click("Keep going")
  wait(1s)
  expect figure(tab, "daylight") == "89 s" and not is_bird(tab, "scrambling")
}

test "a pause keeps the count of a rap" {
  tab = start_day()
  grip_by_a_lump(tab)
  tab.key_up("c")
  wait(600ms)
  tab.press("p")
  wait(1m)
  tab.press("p")
  wait(350ms)
  expect is_bird(tab, "rapping") and tab.count(css(".sights")) == 0
  wait(50ms)
  expect tab.count(css(".sights")) == 1
}

test "a pause lets go of a Hop that hasn't happened yet, though it keeps Grip" {
  tab = start_day()
  tab.key_down("c")
  tab.press("space")
  tab.press("p")
  tab.press("p")
  wait(100ms)
  expect is_bird(tab, "gripping")
}

test "a pause lets go of the fingers on Grip and on the picture" {
  set_time_limit(120s)
  tab = start_day()
  tab.finger_down(css(".scene"), 100.0, -400.0, finger: 1)
  tab.finger_down("Grip", 30.0, 30.0, finger: 2)
  wait(100ms)
  expect is_bird(tab, "gripping")
  tab.press("p")
  tab.press("p")
  wait(100ms)
  expect not is_bird(tab, "gripping") and not is_bird(tab, "scrambling")
}

test "a Shift that's held through a pause rides out the blow, however play is resumed" {
  set_time_limit(120s)
  tab = start_day()
  for way in WayBack.all {
    provoke(tab)
    patch = bird_on_body(tab)
    tab.key_down("shift")
    tab.press("p")
    resume(tab, way)
    expect is_blow_coming(tab) and becomes_true(2s, () => not is_blow_coming(tab))
    expect (way, is_bird(tab, "gripping")) == (way, true)
    expect bird_on_body(tab).distance_to(patch) < 0.3

    tab.key_up("shift")
    wait(100ms)
    expect not is_bird(tab, "gripping")
    tab.press("p")
    tab.click("Start over")
  }
}

test "a C that's pressed in the menu grips in time for a blow that's one frame away" {
  set_time_limit(120s)
  tab = start_day()
  provoke(tab)
  patch = bird_on_body(tab)

  // Play runs for one frame at a time, so the blow lands in the first frame after a pause.
  var frames = 0
  while is_blow_coming(tab) and frames < 100 {
    tab.press("p")
    tab.key_down("c")
    tab.press("escape")
    wait(50ms)
    tab.key_up("c")
    frames += 1
  }

  // The wind-up and the swing take 33 frames, and `provoke` may have used a few.
  expect 29 <= frames <= 33
  expect is_bird(tab, "gripping") and bird_on_body(tab).distance_to(patch) < 0.3
}

test "a C that's let go in the menu doesn't grip, and the blow launches the bird" {
  tab = start_day()
  provoke(tab)
  tab.key_down("c")
  tab.press("p")
  tab.key_up("c")
  tab.click("Keep going")
  expect tab.attribute("Grip", "aria-pressed") == "false"
  expect becomes_true(2s, () => is_bird(tab, "soaring"))
}

test "a Grip key that has been down since before the day began grips when play resumes" {
  tab = start_day()
  tab.press("p")
  tab.click("Choose a buffalo")
  tab.key_down("shift")
  tab.click("Hop on")
  expect tab.attribute("Grip", "aria-pressed") == "false"
  tab.press("p")
  tab.press("p")
  expect tab.attribute("Grip", "aria-pressed") == "true"
}

test "leaving the window lets go of C, and the arrows move the bird afterward" {
  tab = start_day()
  tab.key_down("c")

  // The page never hears that C was let go.
  tab.hide()
  tab.show()
  tab.click("Keep going")
  expect tab.attribute("Grip", "aria-pressed") == "false"
  hold_key(tab, "right", 500ms)
  expect bird_position(tab).x > -80.0
}

test "leaving the window from the menu lets go of a key that went down there" {
  tab = start_day()
  tab.press("p")
  tab.key_down("shift")
  tab.hide()
  tab.show()
  tab.click("Keep going")
  expect tab.attribute("Grip", "aria-pressed") == "false"
}

type Key = c | shift | right
type Step = flip(Key) | pause_or_resume(WayBack) | start_over | leave_window

// With a frame for each step, the bird can't scramble for long enough to be thrown.
type Steps = List<Step> where it.size <= 24

fn moving_parts(tab: BrowserTab) -> (Vector, Transform, Text) {
  (bird_position(tab), transform_of(tab, ".scene .part-fore_shin"), figure(tab, "daylight"))
}

test "in play the bird grips just while a Grip key is down, and in a pause nothing moves" (
  steps: Steps,
) {
  set_time_limit(120s)
  tab = start_day()
  wait(100ms)
  var down = List<Key>(), let_go_elsewhere = Set<Key>(), is_in_menu = false, is_steering = false
  for step in steps {
    before = moving_parts(tab)
    match step {
      :flip(key) if down.has(key) => {
        tab.key_up(key.name)
        down.retain(other => other != key)
        if key == :right { is_steering = false }
      }
      :flip(key) => {
        // The tab can't let go of a key in another window, so it does that here.
        if let_go_elsewhere.swap_remove(key) { tab.key_up(key.name) }
        tab.key_down(key.name)
        down.push(key)
        if key == :right { is_steering = true }
      }
      :pause_or_resume(way) => {
        if is_in_menu {
          resume(tab, way)
        } else if way == :keep_going {
          tab.click("Pause")
        } else {
          tab.press(way.name)
        }

        is_in_menu = not is_in_menu
        is_steering = false
      }
      :start_over => {
        if not is_in_menu { tab.press("p") }
        tab.click("Start over")
        is_in_menu = false
        is_steering = false
      }
      :leave_window => {
        tab.hide()
        tab.show()
        for key in down { let_go_elsewhere.add(key) }
        down = []
        is_in_menu = true
      }
    }

    expect is_paused(tab) == is_in_menu
    if is_in_menu {
      wait(2s)
      expect moving_parts(tab) == before
    } else {
      patch = bird_on_body(tab)
      wait(50ms)
      is_gripping = down.has(:c) or down.has(:shift)
      expect is_bird(tab, "gripping") == is_gripping
      expect (bird_on_body(tab).distance_to(patch) > 0.3) == (is_steering and not is_gripping)
    }
  }
}
