import test_tabs { BrowserTab, becomes_true, css, wait }
import ../helpers { hold_key, numbers_in, provoke, spots_drawn, start_day, ticks_drawn }
import ../rules/herd { Buffalo }

with test_tabs

test "each day begins with crusts of its own, and just the ticks under them are lumps" {
  set_time_limit(120s)
  (buffalo, crusts, ticks) =
    each((Buffalo.dozy, 1, 26), (Buffalo.thistle, 2, 42), (Buffalo.thunder, 3, 54))
  tab = start_day(buffalo: buffalo)
  var dawns = Set<List<Spot>>()
  for _ in 0..4 {
    crusted = spots_drawn(tab, "crusted")
    dawns.add(crusted)
    expect crusted.size == crusts and tab.count(css(".part-body > .cake")) == crusts
    expect tab.count(css(".cake")) == crusts and tab.count(css(".tick")) == ticks
    for tick in ticks_drawn(tab, parts: [:body]) {
      look = if crusted.has(tick.patch.spot()) { ".lump" } else { ".bug" }
      expect tab.count(css("{tick.selector} {look}")) == 1
    }

    tab.click("Pause")
    tab.click("Start over")
  }

  expect dawns.size > 1
}

fn paleness(tab: BrowserTab) -> F64 { numbers_in(tab, ".cake-belly .plates", "fill-opacity")[0] }

test "a roll's mud is drawn wet, dries through its last 5 seconds but not in a pause, and sets" {
  set_time_limit(120s)
  tab = start_day()
  dawn = spots_drawn(tab, "crusted")
  hold_key(tab, "down", 2600ms)
  provoke(tab)
  tab.key_down("c")
  while tab.count(css(".target")) > 0 {
    expect tab.count(css(".wet")) == 0
    wait(50ms)
  }

  four: List<Spot> = [:back, :belly, :hind_legs, :forelegs]
  expect spots_drawn(tab, "wet") == four and spots_drawn(tab, "crusted") == dawn
  expect tab.count(css(".cake-hind_legs")) == 4 and tab.count(css(".part-fore_shin > .wet")) == 1
  wait(14900ms)
  expect tab.count(css(".wet .plates")) == 0 and tab.count(css(".wet .gleams")) == 10

  var so_far = 0.0
  for _ in 0..5 {
    wait(1s)
    expect paleness(tab) > so_far + 0.08
    so_far = paleness(tab)
  }

  tab.press("p")
  wait(1m)
  tab.press("p")
  expect spots_drawn(tab, "wet") == four and paleness(tab) == so_far
  expect tab.count(css(".fat.buried")) == 0
  expect becomes_true(200ms, () => tab.count(css(".wet")) == 0)
  expect spots_drawn(tab, "crusted") == (dawn + four).sorted_by(spot => Int(spot))
  expect tab.count(css(".fat.buried")) == 3 and paleness(tab) == 1.0
}
