// Mute and Pause, the buttons at the top.
import test_tabs { BrowserTab, css, wait }
import ./helpers { desktop, is_bird, is_muted, is_paused, phone, start_day }

with test_tabs

// Where a finger is held while another one taps.
type Perch = grip | picture | hop

fn hold_finger_on(tab: BrowserTab, perch: Perch, finger: Int = 1) {
  match perch {
    :grip => tab.finger_down("Grip", 30.0, 30.0, finger: finger)
    :picture => tab.finger_down(css(".scene"), 100.0, -600.0, finger: finger)
    :hop => tab.finger_down("Hop", 30.0, 30.0, finger: finger)
  }
}

fn tap_with(tab: BrowserTab, finger: Int, button: Str) {
  tab.finger_down(css(".tools [aria-label={button}]"), 20.0, 20.0, finger: finger)
  tab.finger_up(finger: finger)
}

test "after the Pause button has been used, Space still hops" {
  tab = start_day()
  tab.click("Pause")
  tab.click("Keep going")
  tab.press("space")
  wait(200ms)
  expect is_bird(tab, "fluttering") and not is_paused(tab)
}

test "a second finger can tap Pause, and the menu stays open as the first one lifts" {
  set_time_limit(120s)
  tab = start_day(window: phone)
  wait(1s)
  for perch in [Perch.grip, Perch.picture] {
    hold_finger_on(tab, perch)
    wait(100ms)
    expect is_bird(tab, if perch == :grip { "gripping" } else { "scrambling" })
    tap_with(tab, 2, "Pause")
    expect is_paused(tab)
    tab.finger_up()
    wait(500ms)
    expect is_paused(tab)
    tab.tap("Keep going")
    wait(100ms)
    expect not is_paused(tab) and not is_bird(tab, "gripping") and not is_bird(tab, "scrambling")
  }
}

test "a second finger can tap Mute while the first goes on steering, and each press acts once" {
  set_time_limit(120s)
  tab = start_day(window: phone)
  wait(1s)
  tab.press("m")
  hold_finger_on(tab, :picture)
  tap_with(tab, 2, "Mute")
  wait(200ms)
  expect is_muted(tab) and is_bird(tab, "scrambling")
  tab.finger_up()
  tab.tap("Mute")
  expect not is_muted(tab)
  tab.click("Mute")
  expect is_muted(tab)
  tab.press_in("Mute", "enter")
  expect not is_muted(tab)
}

// On a phone the menu opens under the finger, and in a wide window its backdrop does.
test "a tap on any button at the top acts once, whichever other fingers are down" {
  set_time_limit(4m)
  tab = start_day(window: each(phone, desktop))
  wait(1s)
  expect tab.count(css(".tools button")) == 2
  for others in [List<Perch>(), [:grip], [:picture], [:hop], [:picture, :grip, :picture]] {
    for i, perch in others { hold_finger_on(tab, perch, finger: i + 2) }
    for should_be_muted in [false, true] {
      tap_with(tab, 1, "Mute")
      expect (others, is_muted(tab)) == (others, should_be_muted)
    }

    tap_with(tab, 1, "Pause")
    for i in 0..others.size { tab.finger_up(finger: i + 2) }
    wait(500ms)
    expect (others, is_paused(tab)) == (others, true)
    tab.tap("Start over")
    wait(100ms)
    expect is_bird(tab, "perching") or is_bird(tab, "tugging")
  }
}

test "a finger that slides off a button at the top, onto one, or is interrupted, doesn't press it" {
  set_time_limit(120s)
  tab = start_day(window: phone)
  wait(1s)
  for button in ["Mute", "Pause"] {
    tab.finger_down(button, 20.0, 20.0)
    tab.finger_move(button, 20.0, 120.0)
    tab.finger_up()
    tab.finger_down(button, 20.0, 20.0)
    tab.cancel_touch()
    for perch in [Perch.grip, Perch.picture] {
      hold_finger_on(tab, perch)
      tab.finger_move(button, 20.0, 20.0)
      tab.finger_up()
    }

    expect is_muted(tab) and not is_paused(tab)
  }
}
