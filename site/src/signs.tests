import test_tabs { BrowserTab, becomes_true, css, open_tab, wait }
import ./helpers {
  bird_position, desktop, grip_by_a_lump, hold_key, phone, place_of, provoke_at, scramble_to,
  start_day, ticks_drawn, transform_of, view_of,
}
import ./rules/vector { at }

with test_tabs

// The bird grips meanwhile, so that it picks nothing and leaves the buffalo calm.
fn grip_while_view_settles(tab: BrowserTab) { hold_key(tab, "c", 1500ms) }

test "the title has no signs, even on a phone" {
  tab = open_tab("/")
  tab.resize(390, 800)
  tab.click("Thunder")
  expect tab.count(css(".signs")) == 0
}

// Compares the counts with where the ticks are drawn, and returns them.
fn checked_counts(tab: BrowserTab) -> (Int, Int) {
  view = view_of(tab)
  xs = ticks_drawn(tab).map(tick => place_of(tab, tick.patch).x)
  counts = (xs.count(x => x < view.corner.x), xs.count(x => x > view.corner.x + view.size.x))
  expect tab.texts(css("#ticks")) == ["{54 - xs.size} / 54"]
  for (side, count) in [("left", counts.0), ("right", counts.1)] {
    expect tab.texts(css(".{side} .beyond")) == if count == 0 { [] } else { ["{count}"] }
  }

  counts
}

// Scrambles a little at a time, and grips through every blow.
fn travel(tab: BrowserTab, is_there: fn() -> Bool, key: fn() -> Str) {
  for _ in 0..600 {
    if is_there() { return }
    is_shaking = tab.count(css(".target, .wallow")) > 0
    hold_key(tab, if is_shaking { "c" } else { key() }, 100ms)
  }

  panic("the bird didn't get there")
}

test "on a phone, each side counts the ticks beyond it, from the back, the far ear and the tail" {
  set_time_limit(4m)
  tab = start_day(buffalo: :thunder, window: phone)
  grip_while_view_settles(tab)
  (left, right) = checked_counts(tab)
  expect left == 0 and right > 3 and tab.count(css(".lump")) > 0

  travel(
    tab,
    () => bird_position(tab).x > 620.0,
    () => {
      if bird_position(tab).y < -365.0 { "down" } else { "right" }
    },
  )

  expect checked_counts(tab).0 > 15 and checked_counts(tab).1 == 0
  travel(
    tab,
    () => bird_position(tab).x < -405.0,
    () => {
      bird = bird_position(tab)
      if bird.x < 300.0 and bird.y > -400.0 { "up" } else { "left" }
    },
  )

  expect checked_counts(tab).0 == 0 and checked_counts(tab).1 > 15
}

test "a side warns of a mark that's beyond it, until the blow lands" {
  set_time_limit(120s)
  tab = start_day(buffalo: :thunder, window: phone)
  grip_while_view_settles(tab)

  // Thunder is too quick to outrun, unless the rump is tickled while it's busy with the haunch.
  provoke_at(tab, :haunch)
  expect tab.count(css(".alarm")) == 0
  scramble_to(tab, at(-270, -360))
  scramble_to(tab, at(-215, -410))
  tab.key_down("right")
  var frames_warned = 0, was_marked = false
  for i in 0..80 {
    is_marked = tab.count(css(".target.shaken-rump")) > 0
    if was_marked and not is_marked { break }
    was_marked = is_marked
    mark = transform_of(tab, ".scene .part-body").apply(at(-270, -412))
    is_hidden = is_marked and mark.x < view_of(tab).corner.x
    expect tab.texts(css(".left .alarm")) == if is_hidden { ["rump"] } else { [] }
    expect tab.count(css(".right .alarm")) == 0
    if is_hidden { frames_warned += 1 }
    if i % 8 == 0 { tab.press("space") }
    wait(50ms)
  }

  expect frames_warned > 3 and tab.count(css(".alarm")) == 0
}

test "with the whole buffalo in view, neither side shows anything" {
  tab = start_day(buffalo: :thunder, window: each(desktop, (800, 360)))
  grip_while_view_settles(tab)
  provoke_at(tab, :rump)
  tab.key_down("c")
  for _ in 0..30 {
    expect tab.count(css(".side")) == 2 and tab.count(css(".side > *")) == 0
    wait(50ms)
  }
}

test "a finger on a count steers the bird that way" {
  set_time_limit(120s)
  tab = start_day(buffalo: :thunder, window: phone)
  grip_while_view_settles(tab)
  count = tab.bounding_box(css(".right .beyond"))
  start = bird_position(tab)
  view = view_of(tab)
  pixel = at(count.x + count.width / 2.0, count.y + count.height / 2.0)
  point = view.corner + pixel * (view.size.x / F64(phone.0))
  tab.finger_down(css(".scene"), point.x, point.y)
  wait(700ms)
  expect bird_position(tab).x > start.x + 60.0
}

test "the signs' whole row is clear of the controls and of long advice, in any narrow window" {
  set_time_limit(120s)
  tab = start_day(buffalo: :thunder, window: phone)
  grip_while_view_settles(tab)
  expect tab.is_visible("Scramble to a tick")
  expect_signs_clear(tab)
  grip_by_a_lump(tab)
  expect becomes_true(5s, () => tab.is_visible("Buried in mud"))
  expect_signs_clear(tab)
}

fn expect_signs_clear(tab: BrowserTab) {
  windows = [(280, 650), (320, 360), (320, 568), (390, 664), (390, 800), (480, 480), (641, 900)]
  for (width, height) in windows {
    tab.resize(width, height)
    row = tab.bounding_box(css(".signs"))
    others = tab.bounding_boxes(css(".pill, .advice p, .tools button, .pad"))
    expect (width, height, tab.count(css(".beyond")) > 0) == (width, height, true)
    expect (width, height, others.filter(other => other.overlaps(row))) == (width, height, [])
  }
}
