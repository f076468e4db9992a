// A finger or the mouse that stays with a tick, through the page. rules/pointer.tests has the finer
// points, which need no browser.
import test_tabs { BrowserTab, becomes_true, css, wait }
import ./helpers {
  DrawnTick, advice, bird_on_body, bird_position, desktop, distance_rightward, is_bird,
  let_view_settle, nearest_lump, nearest_tick, phone, place_of, start_day, view_of,
}
import ./rules/moves { Spot }
import ./rules/vector { Vector, at }

with test_tabs

test "a still finger or mouse on a bare tick brings the bird, which picks it and then stands still" {
  set_time_limit(4m)
  (window, is_finger) = each((phone, true), (desktop, false))
  tab = start_day(window: window, frame_rate: 10)
  let_view_settle()
  tick = nearest_tick(tab, at(70, -350))
  (start, first_corner) = (place_of(tab, tick.patch), view_of(tab).corner)
  expect tab.count(css("{tick.selector}:not(.buried)")) == 1
    and start.x > bird_position(tab).x + 150.0
  if is_finger {
    tab.finger_down(css(".scene"), start.x, start.y)
  } else {
    tab.point_at(css(".scene"), start.x, start.y)
    tab.pointer_down()
  }

  expect becomes_true(4s, () => tab.count(css(tick.selector)) == 0)
  expect (view_of(tab).corner.x > first_corner.x + 100.0) == is_finger
  wait(100ms)
  stop = bird_on_body(tab)
  expect bird_position(tab).distance_to(start) < 34.0
  wait(2s)
  expect bird_on_body(tab).distance_to(stop) < 0.3

  aside = start + view_of(tab).corner - first_corner + at(0, -77)
  if is_finger {
    tab.finger_move(css(".scene"), aside.x, aside.y)
  } else {
    tab.point_at(css(".scene"), aside.x, aside.y)
  }

  wait(500ms)
  expect bird_position(tab).distance_to(aside) < stop.distance_to(aside) - 30.0
}

// A finger stays where it is on the glass, or trembles there, or follows the lump as that slides
// by.
type Hand = still | trembling | following

test "a finger that's held on a lump brings the bird, which raps without a break until the crack" {
  set_time_limit(4m)
  (window, hand) = each(
    (desktop, Hand.still),
    (phone, Hand.still),
    (phone, Hand.trembling),
    (phone, Hand.following),
  )
  tab = start_day(window: window, frame_rate: 10)
  let_view_settle()
  lump = nearest_lump(tab)
  start = place_of(tab, lump.patch)
  on_glass = start - view_of(tab).corner
  tab.finger_down(css(".scene"), start.x, start.y)

  var raps = 0, has_advised = false
  for i in 0..70 {
    point = if hand == :following {
      place_of(tab, lump.patch)
    } else {
      view_of(tab).corner + on_glass + at(F64(i % 2) * 6.0, 0.0)
    }

    if hand != :still { tab.finger_move(css(".scene"), point.x, point.y) }
    wait(100ms)
    if tab.count(css(".flake")) > 0 { break }
    if raps == 0 and not is_bird(tab, "rapping") { continue }
    raps += 1
    expect is_bird(tab, "rapping") and tab.count(css(".rapped")) == 1
    expect tab.count(css("{lump.selector}.rapped")) == 1
    has_advised = has_advised or advice(tab)[1] == "Keep at it until the buffalo cracks the crust."
  }

  expect raps > 16 and has_advised and tab.texts(css(".points")).has("+50")
}

test "a finger keeps its lump while a second one steers, and brings the bird there afterward" {
  set_time_limit(120s)
  tab = start_day(window: phone, frame_rate: 10)
  let_view_settle()
  lump = nearest_lump(tab)
  start = place_of(tab, lump.patch)
  tab.finger_down(css(".scene"), start.x, start.y, finger: 1)
  wait(300ms)

  // The earth is below and behind the bird, so the second finger leads it away from the lump.
  tab.finger_down(css(".scene"), -400.0, 40.0, finger: 2)
  expect distance_rightward(tab, 800ms) < -20.0
  tab.finger_up(finger: 2)
  expect becomes_true(4s, () => tab.count(css("{lump.selector}.rapped")) == 1)
    and is_bird(tab, "rapping")
}

test "a finger that slides off a lump steers as usual, and one that slides onto it stays with it" {
  set_time_limit(120s)
  tab = start_day(window: phone, frame_rate: 10)
  let_view_settle()
  lump = nearest_lump(tab)
  start = place_of(tab, lump.patch)
  tab.finger_down(css(".scene"), start.x - 60.0, start.y)
  tab.finger_move(css(".scene"), start.x, start.y)
  expect becomes_true(4s, () => is_bird(tab, "rapping"))
  tab.finger_move(css(".scene"), start.x, start.y + 90.0)
  wait(400ms)
  expect is_bird(tab, "scrambling") and bird_position(tab).y > start.y + 25.0
}

test "a finger that's slid a pixel at a time to rest on a lump keeps it, even after a slip" {
  set_time_limit(4m)
  (from, to) = each((45, 5), (42, 2))
  tab = start_day(window: phone, frame_rate: 10)
  let_view_settle()
  lump = nearest_lump(tab)
  units_per_pixel = view_of(tab).size.x / F64(phone.0)
  middle = place_of(tab, lump.patch) - view_of(tab).corner
  above = view_of(tab).corner + middle - at(0.0, F64(from) * units_per_pixel)
  tab.finger_down(css(".scene"), above.x, above.y)

  // Each of these is eight moves.
  for slid in 8..=from - to by 8 {
    tab.finger_move(css(".scene"), above.x, above.y + F64(slid) * units_per_pixel)
  }

  wait(1200ms)
  slip = view_of(tab).corner + middle - at(0.0, F64(to - 2) * units_per_pixel)
  tab.finger_move(css(".scene"), slip.x, slip.y)
  expect becomes_true(3s, () => tab.count(css("{lump.selector}.rapped")) == 1)
}

test "a lump that slides under a still finger doesn't stop the bird" {
  set_time_limit(120s)
  tab = start_day(window: phone, frame_rate: 10)
  let_view_settle()
  start = place_of(tab, nearest_lump(tab).patch)
  tab.finger_down(css(".scene"), start.x - 60.0, start.y)
  wait(3500ms)
  expect bird_position(tab).x > start.x + 60.0
}

// Holds a finger on a lump of this spot, until the blow that cracks it has launched the bird.
fn launched_from_lump(spot: Spot) -> (BrowserTab, DrawnTick, Vector) {
  tab = start_day(window: phone, frame_rate: 10, crust: spot)
  let_view_settle()
  tick = nearest_lump(tab)
  start = place_of(tab, tick.patch)
  on_glass = start - view_of(tab).corner
  tab.finger_down(css(".scene"), start.x, start.y)
  expect becomes_true(8s, () => tab.texts(css(".points")).has("+50")) and is_bird(tab, "soaring")
  (tab, tick, on_glass)
}

test "a finger that's kept on a lump through the crack leaves the launch alone, and gets its tick" {
  set_time_limit(4m)
  spot = each(Spot.ribs, Spot.rump)
  (tab, tick, _) = launched_from_lump(spot)
  takeoff = bird_position(tab)
  expect becomes_true(3s, () => not is_bird(tab, "soaring")) and not is_bird(tab, "dazed")
  landing = bird_position(tab)
  expect if spot == :ribs { (landing.x - takeoff.x).abs() < 10.0 } else { landing.x > 400.0 }
  expect becomes_true(8s, () => tab.count(css(tick.selector)) == 0)
}

test "a finger that's moved off its lump during a launch steers that at once" {
  set_time_limit(120s)
  (tab, _, on_glass) = launched_from_lump(:ribs)
  takeoff = bird_position(tab)
  wait(300ms)
  expect (bird_position(tab).x - takeoff.x).abs() < 0.3
  below = view_of(tab).corner + on_glass + at(0, 115)
  tab.finger_move(css(".scene"), below.x, below.y)
  wait(300ms)
  expect below.x > takeoff.x + 100.0 and bird_position(tab).x > takeoff.x + 5.0
}
