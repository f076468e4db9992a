import test_tabs { BrowserTab, becomes_true, css, role, wait }
import ./helpers {
  bird_on_body, bird_position, desktop, figure, grip_by_a_lump, hold_key, is_bird, phone, provoke,
  start_day, transform_of,
}
import ./rules/vector { Transform, Vector }

with test_tabs

fn is_paused(tab: BrowserTab) -> Bool { tab.is_visible(role(:dialog, "Paused")) }

fn is_muted(tab: BrowserTab) -> Bool {
  tab.attribute(css(".tools [aria-label=Mute]"), "aria-pressed") == "true"
}

test "in the menu, M mutes and leaves the game paused, and a P that's held resumes it once" {
  set_time_limit(120s)
  tab = start_day()
  tab.press("m")
  wait(1500ms)
  tab.press("p")
  expect not is_muted(tab)
  tab.press("m")
  wait(2s)
  expect is_muted(tab) and is_paused(tab) and figure(tab, "daylight") == "89 s"

  tab.key_down("p")
  for _ in 0..20 {
    expect not is_paused(tab)
    wait(100ms)
    tab.key_repeat("p")
  }

  expect not is_paused(tab) and figure(tab, "daylight") == "87 s"
}

test "each shortcut toggles just its own thing, once, in play or in the menu, with Grip or not" {
  set_time_limit(120s)
  tab = start_day()
  var should_be_paused = false, should_be_muted = true
  for grip in [List<Text>(), ["shift"], ["c"]] {
    for key in grip { tab.key_down(key) }

    // Each key comes once in play and once in the menu.
    for key in ["m", "p", "m", "escape", "escape", "p"] {
      if key == "m" {
        should_be_muted = not should_be_muted
      } else {
        should_be_paused = not should_be_paused
      }

      tab.key_down(key)
      for _ in 0..3 {
        expect (grip, key, is_paused(tab), is_muted(tab))
          == (grip, key, should_be_paused, should_be_muted)
        tab.key_repeat(key)
      }

      tab.key_up(key)
    }

    for key in grip { tab.key_up(key) }
  }
}

fn is_blow_coming(tab: BrowserTab) -> Bool { tab.count(css(".threat")) == 1 }

type WayBack = p | escape | keep_going

fn resume(tab: BrowserTab, way: WayBack) {
  if way == :keep_going { tab.click("Keep going") } else { tab.press(way.name) }
}

test "a Shift that's held through a pause rides out the blow, however play is resumed" {
  set_time_limit(120s)
  tab = start_day()
  for way in WayBack.all {
    provoke(tab)
    patch = bird_on_body(tab)
    tab.key_down("shift")
    tab.press("p")
    resume(tab, way)
    expect is_blow_coming(tab) and becomes_true(2s, () => not is_blow_coming(tab))
    expect (way, is_bird(tab, "gripping")) == (way, true)
    expect bird_on_body(tab).distance_to(patch) < 0.3

    tab.key_up("shift")
    wait(100ms)
    expect not is_bird(tab, "gripping")
    tab.press("p")
    tab.click("Start over")
  }
}

test "a C that's pressed in the menu grips in time for a blow that's one frame away" {
  set_time_limit(120s)
  tab = start_day()
  provoke(tab)
  patch = bird_on_body(tab)

  // Play runs for one frame at a time, so the blow lands in the first frame after a pause.
  var frames = 0
  while is_blow_coming(tab) and frames < 100 {
    tab.press("p")
    tab.key_down("c")
    tab.press("escape")
    wait(50ms)
    tab.key_up("c")
    frames += 1
  }

  // The wind-up and the swing take 33 frames, and `provoke` may have used a few.
  expect 29 <= frames <= 33
  expect is_bird(tab, "gripping") and bird_on_body(tab).distance_to(patch) < 0.3
}

test "a C that's let go in the menu doesn't grip, and the blow launches the bird" {
  tab = start_day()
  provoke(tab)
  tab.key_down("c")
  tab.press("p")
  tab.key_up("c")
  tab.click("Keep going")
  expect tab.attribute("Grip", "aria-pressed") == "false"
  expect becomes_true(2s, () => is_bird(tab, "soaring"))
}

test "leaving the window lets go of C, and the arrows move the bird afterward" {
  tab = start_day()
  tab.key_down("c")

  // The page never hears that C was let go.
  tab.hide()
  tab.show()
  tab.click("Keep going")
  expect tab.attribute("Grip", "aria-pressed") == "false"
  hold_key(tab, "right", 500ms)
  expect bird_position(tab).x > -80.0
}

test "leaving the window from the menu lets go of a key that went down there" {
  tab = start_day()
  tab.press("p")
  tab.key_down("shift")
  tab.hide()
  tab.show()
  tab.click("Keep going")
  expect tab.attribute("Grip", "aria-pressed") == "false"
}

test "a Grip key that has been down since before the day began grips when play resumes" {
  tab = start_day()
  tab.press("p")
  tab.click("Choose a buffalo")
  tab.key_down("shift")
  tab.click("Hop on")
  expect tab.attribute("Grip", "aria-pressed") == "false"
  tab.press("p")
  tab.press("p")
  expect tab.attribute("Grip", "aria-pressed") == "true"
}

test "a pause lets go of a Hop that hasn't happened yet, though it keeps Grip" {
  tab = start_day()
  tab.key_down("c")
  tab.press("space")
  tab.press("p")
  tab.press("p")
  wait(100ms)
  expect is_bird(tab, "gripping")
}

test "a pause lets go of the fingers on Grip and on the picture" {
  set_time_limit(120s)
  tab = start_day()
  tab.finger_down(css(".scene"), 100.0, -400.0, finger: 1)
  tab.finger_down("Grip", 30.0, 30.0, finger: 2)
  wait(100ms)
  expect is_bird(tab, "gripping")
  tab.press("p")
  tab.press("p")
  wait(100ms)
  expect not is_bird(tab, "gripping") and not is_bird(tab, "scrambling")
}

type Key = c | shift | right
type Step = flip(Key) | pause_or_resume(WayBack) | start_over | leave_window

// With a frame for each step, the bird can't scramble for long enough to be thrown.
type Steps = List<Step> where it.size <= 24

fn moving_parts(tab: BrowserTab) -> (Vector, Transform, Text) {
  (bird_position(tab), transform_of(tab, ".scene .part-fore_shin"), figure(tab, "daylight"))
}

test "in play the bird grips just while a Grip key is down, and in a pause nothing moves" (
  steps: Steps,
) {
  set_time_limit(120s)
  tab = start_day()
  wait(100ms)
  var down = List<Key>(), let_go_elsewhere = Set<Key>(), is_in_menu = false, is_steering = false
  for step in steps {
    before = moving_parts(tab)
    match step {
      :flip(key) if down.has(key) => {
        tab.key_up(key.name)
        down.retain(other => other != key)
        if key == :right { is_steering = false }
      }
      :flip(key) => {
        // The tab can't let go of a key in another window, so it does that here.
        if let_go_elsewhere.swap_remove(key) { tab.key_up(key.name) }
        tab.key_down(key.name)
        down.push(key)
        if key == :right { is_steering = true }
      }
      :pause_or_resume(way) => {
        if is_in_menu {
          resume(tab, way)
        } else if way == :keep_going {
          tab.click("Pause")
        } else {
          tab.press(way.name)
        }

        is_in_menu = not is_in_menu
        is_steering = false
      }
      :start_over => {
        if not is_in_menu { tab.press("p") }
        tab.click("Start over")
        is_in_menu = false
        is_steering = false
      }
      :leave_window => {
        tab.hide()
        tab.show()
        for key in down { let_go_elsewhere.add(key) }
        down = []
        is_in_menu = true
      }
    }

    expect is_paused(tab) == is_in_menu
    if is_in_menu {
      wait(2s)
      expect moving_parts(tab) == before
    } else {
      patch = bird_on_body(tab)
      wait(50ms)
      is_gripping = down.has(:c) or down.has(:shift)
      expect is_bird(tab, "gripping") == is_gripping
      expect (bird_on_body(tab).distance_to(patch) > 0.3) == (is_steering and not is_gripping)
    }
  }
}

test "the menu explains mud, and its buttons stay in view in a small window" {
  set_time_limit(120s)
  tab = start_day()
  for (width, height) in [(1280, 720), (390, 800), (800, 360)] {
    tab.resize(width, height)
    tab.press("p")
    expect tab.texts(css("dialog dt"))[4..] == ["Crust", "Wet mud"]
    expect tab.has_text(css("dialog"), "Stop by a lump and rap")
    expect not tab.overflows_horizontally(css("dialog"))
    button = tab.bounding_box("Keep going")
    expect button.y + button.height < F64(height)
    tab.click("Keep going")
    expect not is_paused(tab)
  }
}

test "a pause keeps the count of a rap" {
  tab = start_day()
  grip_by_a_lump(tab)
  tab.key_up("c")
  wait(600ms)
  tab.press("p")
  wait(1m)
  tab.press("p")
  wait(350ms)
  expect is_bird(tab, "rapping") and tab.count(css(".sights")) == 0
  wait(50ms)
  expect tab.count(css(".sights")) == 1
}

// Where a finger is held while another one taps.
type Perch = grip | picture | hop

fn hold_finger_on(tab: BrowserTab, perch: Perch, finger: Int = 1) {
  match perch {
    :grip => tab.finger_down("Grip", 30.0, 30.0, finger: finger)
    :picture => tab.finger_down(css(".scene"), 100.0, -600.0, finger: finger)
    :hop => tab.finger_down("Hop", 30.0, 30.0, finger: finger)
  }
}

fn tap_with(tab: BrowserTab, finger: Int, button: Str) {
  tab.finger_down(css(".tools [aria-label={button}]"), 20.0, 20.0, finger: finger)
  tab.finger_up(finger: finger)
}

test "a second finger can tap Pause, and the menu stays open as the first one lifts" {
  set_time_limit(120s)
  tab = start_day(window: phone)
  wait(1s)
  for perch in [Perch.grip, Perch.picture] {
    hold_finger_on(tab, perch)
    wait(100ms)
    expect is_bird(tab, if perch == :grip { "gripping" } else { "scrambling" })
    tap_with(tab, 2, "Pause")
    expect is_paused(tab)
    tab.finger_up()
    wait(500ms)
    expect is_paused(tab)
    tab.tap("Keep going")
    wait(100ms)
    expect not is_paused(tab) and not is_bird(tab, "gripping") and not is_bird(tab, "scrambling")
  }
}

test "a second finger can tap Mute while the first goes on steering, and each press acts once" {
  set_time_limit(120s)
  tab = start_day(window: phone)
  wait(1s)
  tab.press("m")
  hold_finger_on(tab, :picture)
  tap_with(tab, 2, "Mute")
  wait(200ms)
  expect is_muted(tab) and is_bird(tab, "scrambling")
  tab.finger_up()
  tab.tap("Mute")
  expect not is_muted(tab)
  tab.click("Mute")
  expect is_muted(tab)
  tab.press_in("Mute", "enter")
  expect not is_muted(tab)
}

// On a phone the menu opens under the finger, and in a wide window its backdrop does.
test "a tap on any button at the top acts once, whichever other fingers are down" {
  set_time_limit(4m)
  tab = start_day(window: each(phone, desktop))
  wait(1s)
  expect tab.count(css(".tools button")) == 2
  for others in [List<Perch>(), [:grip], [:picture], [:hop], [:picture, :grip, :picture]] {
    for i, perch in others { hold_finger_on(tab, perch, finger: i + 2) }
    for should_be_muted in [false, true] {
      tap_with(tab, 1, "Mute")
      expect (others, is_muted(tab)) == (others, should_be_muted)
    }

    tap_with(tab, 1, "Pause")
    for i in 0..others.size { tab.finger_up(finger: i + 2) }
    wait(500ms)
    expect (others, is_paused(tab)) == (others, true)
    tab.tap("Start over")
    wait(100ms)
    expect is_bird(tab, "perching") or is_bird(tab, "tugging")
  }
}

test "a finger that slides off a button at the top, onto one, or is interrupted, doesn't press it" {
  set_time_limit(120s)
  tab = start_day(window: phone)
  wait(1s)
  for button in ["Mute", "Pause"] {
    tab.finger_down(button, 20.0, 20.0)
    tab.finger_move(button, 20.0, 120.0)
    tab.finger_up()
    tab.finger_down(button, 20.0, 20.0)
    tab.cancel_touch()
    for perch in [Perch.grip, Perch.picture] {
      hold_finger_on(tab, perch)
      tab.finger_move(button, 20.0, 20.0)
      tab.finger_up()
    }

    expect is_muted(tab) and not is_paused(tab)
  }
}
