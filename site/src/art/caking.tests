import test_tabs { BrowserTab, css, open_tab }
import ../helpers { position_of }
import ../rules/anatomy { Patch }
import ../rules/herd { Buffalo }

with test_tabs

fn spots_drawn(tab: BrowserTab, coat: Str) -> List<Spot> {
  Spot.all.filter(spot => tab.count(css(".{coat}.cake-{spot.name}")) > 0)
}

test "each day begins with crusts of its own, and just the ticks under them are lumps" {
  set_time_limit(120s)
  (buffalo, crusts, ticks) =
    each((Buffalo.dozy, 1, 26), (Buffalo.thistle, 2, 42), (Buffalo.thunder, 3, 54))
  tab = open_tab("/")
  tab.click("Mute")
  tab.click(buffalo.title)
  tab.click("Hop on")
  var dawns = Set<List<Spot>>()
  for _ in 0..4 {
    crusted = spots_drawn(tab, "crusted")
    dawns.add(crusted)
    expect crusted.size == crusts and tab.count(css(".part-body > .cake")) == crusts
    expect tab.count(css(".cake")) == crusts and tab.count(css(".tick")) == ticks
    for n in 1..=tab.count(css(".part-body > .tick")) {
      tick = ".part-body > .tick:nth-child({n} of .tick)"
      is_buried = crusted.has(Patch { part: :body, point: position_of(tab, tick) }.spot())
      expect tab.count(css("{tick} {if is_buried { ".lump" } else { ".bug" }}")) == 1
    }

    tab.click("Pause")
    tab.click("Start over")
  }

  expect dawns.size > 1
}
