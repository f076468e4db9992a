import test_tabs { BrowserTab, becomes_true, css, role, wait }
import ./helpers {
  figure, hold_key, is_bird, position_of, provoke_at, scramble_to, spots_drawn, start_day,
  ticks_drawn,
}
import ./rules/moves { Spot }
import ./rules/pose { standing }

with test_tabs

fn wait_for_sunset(tab: BrowserTab) {
  tab.set_frame_rate(10)
  wait(92s)
}

test "a day with nothing picked ends with a map of every tick" {
  set_time_limit(120s)
  tab = start_day()
  tab.store(:local, "records", `{"best":{"dozy":500}}`)
  tab.key_down("c")
  tab.set_frame_rate(10)
  wait(89500ms)
  expect figure(tab, "daylight") == "1 s" and tab.count(css(".chart")) == 0
  wait(2500ms)
  expect tab.is_visible("Still rather itchy")
  expect figure(tab, "summary") == "You picked 0 of Old Dozy's 26 ticks."
  expect tab.count(css(".mark.biting")) == 26 and tab.count(css(".region:not(.untouched)")) == 0
  expect tab.texts(css(".sunset dd")) == ["0 pts", "0 pts", "0 pts", "0", "500", "0", "0"]
  expect tab.is_visible("Your best")
  expect tab.attribute(css(".footprints"), "d") == ""

  tab.press("space")
  expect tab.count(css(".chart")) == 1
  tab.click("Another day")
  expect figure(tab, "daylight") == "90 s" and tab.count(css(".chart")) == 0
}

test "the map shows a picked tick where it was, and counts it toward its own spot" {
  set_time_limit(120s)
  tab = start_day()
  tab.store(:local, "records", `{"best":{"dozy":20,"thunder":900}}`)
  tick = position_of(tab, ".part-body > .tick.fat")
  scramble_to(tab, tick)
  wait(1400ms)
  tab.key_down("c")
  picked = 26 - tab.count(css(".tick"))
  expect tab.count(css(".part-body > .tick.fat")) == 0
  wait_for_sunset(tab)

  // That was the belly's fat tick, and any others were small ones on the way.
  points = 30 + 10 * (picked - 1)
  expect tab.texts(css(".sunset dd"))[..4] == ["{points} pts", "0 pts", "0 pts", "{points}"]
  expect tab.count(css(".mark.pecked")) == picked and tab.count(css(".mark.biting")) == 26 - picked
  expect tab.count(
    css(".mark.pecked[transform='translate({tick.x.to_fixed(1)} {tick.y.to_fixed(1)})']")
  ) == 1
  expect tab.count(css(".of-belly:not(.untouched)")) == 1
    and tab.count(css(".of-face.untouched")) == 1
  expect not tab.texts(css(".label-belly text"))[1].starts_with("0/")
  expect tab.count(css(".mark .picked")) == picked and tab.count(css(".mark.biting .picked")) == 0
  expect tab.name_of(css(".chart")).contains("face, near ear, far ear")
  expect tab.texts(css(".label-far_ear text")) == ["far ear", "0/1"]
  expect (tab.attribute(css(".footprints"), "d") else "").starts_with("M-1")

  expect tab.is_visible("A new best!")
  tab.reload()
  expect tab.texts(css(".facts")) == ["26 ticks · best {points}", "42 ticks", "54 ticks · best 900"]
}

test "the map marks each missed tick on its own part, and a fall and an equal score are told truly" {
  set_time_limit(120s)
  tab = start_day()
  tab.press("space")
  tab.key_down("down")
  expect becomes_true(3s, () => is_bird(tab, "dazed"))
  tab.key_up("down")
  tab.key_down("c")
  missed = ticks_drawn(tab).map(tick => standing().place(tick.patch))
  wait_for_sunset(tab)

  expect tab.texts(css(".sunset dd")) == ["0 pts", "0 pts", "0 pts", "0", "0", "0", "1"]
  expect tab.is_visible("Your best") and not tab.is_visible("A new best!")
  marks = List.filled_by(26, i => position_of(tab, ".mark:nth-child({i + 1} of .mark)"))
  expect missed.size == 26
  for tick in missed {
    expect marks.count(mark => mark.distance_to(tick) < 0.3) == 1
  }
}

test "starting over, the best score and another day all keep to the chosen buffalo" {
  set_time_limit(120s)
  tab = start_day(buffalo: :thistle)
  tab.store(:local, "records", `{"best":{"dozy":500,"thunder":900}}`)
  tab.click("Pause")
  tab.click("Start over")
  expect figure(tab, "ticks") == "0 / 42"
  hold_key(tab, "down", 3s)
  tab.key_down("c")
  wait_for_sunset(tab)

  [_, _, _, score, best, ..] = tab.texts(css(".sunset dd")) else panic("a figure is missing")
  expect score != "0" and best == score and tab.is_visible("A new best!")
  tab.click("Another day")
  expect figure(tab, "ticks") == "0 / 42"
  tab.click("Pause")
  tab.click("Choose a buffalo")
  expect tab.is_checked("Thistle")
  expect tab.texts(css(".facts"))
    == ["26 ticks · best 500", "42 ticks · best {score}", "54 ticks · best 900"]
}

fn crusts_on_map(tab: BrowserTab) -> List<Spot> {
  Spot.all.filter(spot => tab.count(css(".chart .crust-{spot.name}")) > 0)
}

test "the map shows the spots that ended crusted, the figures have the cracks, and a new day is fresh" {
  set_time_limit(120s)
  tab = start_day()
  for tick in ticks_drawn(tab) {
    if tick.patch.spot() == :back {
      scramble_to(tab, tick.patch.point)
      wait(400ms)
    }
  }

  provoke_at(tab, spots_drawn(tab, "crusted")[0])
  hold_key(tab, "c", 3s)
  provoke_at(tab, :belly)
  tab.key_down("c")
  points = 10 * (26 - tab.count(css(".tick"))) + 20 * (6 - tab.count(css(".tick.fat")))
  wait_for_sunset(tab)

  expect crusts_on_map(tab) == [:back, :belly, :hind_legs, :forelegs]
  expect tab.count(css(".of-back.clean")) == 1 and tab.count(css(".of-forelegs.untouched")) == 4
  expect tab.name_of(css(".chart")).ends_with("crusted on the back, belly, hind legs, forelegs.")
  expect tab.is_visible("Crusted") and tab.count(css("figcaption .cracks")) == 1
  expect tab.texts(css(".sunset dt"))[..4] == ["Ticks", "Cracks", "Spare daylight", "Score"]
  expect tab.texts(css(".sunset dd"))[..4] == ["{points} pts", "50 pts", "0 pts", "{points + 50}"]
  expect tab.texts(css(".new-best dd")) == ["{points + 50}"]

  tab.key_up("c")
  tab.click("Another day")
  expect figure(tab, "score") == "0" and tab.count(css(".cake")) == 1
  dawn = spots_drawn(tab, "crusted")
  expect dawn.size == 1

  // Mud that's still wet at sunset doesn't set in the dusk, and isn't on the map.
  hold_key(tab, "c", 66s)
  hold_key(tab, "down", 2600ms)
  provoke_at(tab, :belly)
  tab.key_down("c")
  expect becomes_true(3s, () => tab.count(css(".wet")) > 0)
  crusted = spots_drawn(tab, "crusted")
  wait(30s)
  expect crusts_on_map(tab) == crusted and not crusted.has(:belly)
}
