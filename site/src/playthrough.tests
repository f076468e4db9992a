// A player who sees only the picture and has only the keys cleans a whole buffalo.
import test_tabs { BrowserTab, css, wait }
import ./helpers {
  DrawnTick, bird_position, figure, is_bird, numbers_in, place_of, start_day, ticks_drawn,
}
import ./rules/vector { Vector, at }

with test_tabs

// There's air between the legs and under the tail, so it goes by way of the body. It can't use
// rules/route.stet, which needs the game's own Pose and the bird's Patch, and it has only the
// picture.
fn next_point_by_sight(bird: Vector, goal: Vector) -> Vector {
  (is_on_tail, wants_tail) = (bird.x < -402.0, goal.x < -402.0)
  if wants_tail and not is_on_tail {
    return at(if bird.y < -385.0 { -440.0 } else { bird.x }, -400.0)
  }

  if is_on_tail and not wants_tail { return at(-360, -440) }
  if is_on_tail or (goal.x - bird.x).abs() < 60.0 { return goal }
  if bird.y > -190.0 { at(bird.x, -260.0) } else { at(goal.x, min(goal.y, -230.0)) }
}

fn keys_for(way: Vector) -> List<Text> {
  var keys = List<Text>()
  if way.x.abs() > 8.0 {
    keys.push(if way.x > 0.0 { "right" } else { "left" })
  }

  if way.y.abs() > 8.0 {
    keys.push(if way.y > 0.0 { "down" } else { "up" })
  }

  keys
}

// The ring has nearly closed, or has gone as the blow begins.
fn is_blow_near(tab: BrowserTab) -> Bool {
  tab.count(css(".target")) > 0
    and (tab.count(css(".sights")) == 0 or numbers_in(tab, ".sights circle", "r")[0] < 45.0)
}

// It grips through every blow but those that come before its first ride.
fn chase(tab: BrowserTab, quarry: DrawnTick, edit has_ridden: Bool) {
  while tab.count(css(quarry.selector)) > 0 and tab.count(css("#ticks")) > 0 {
    bird = bird_position(tab)
    is_busy = is_bird(tab, "tugging") or is_bird(tab, "soaring")
    var keys = keys_for(next_point_by_sight(bird, place_of(tab, quarry.patch)) - bird)

    // It paces over a lump, until the buffalo strikes there.
    if keys.is_empty() and tab.count(css("{quarry.selector}.buried")) > 0 { keys = ["up"] }
    if is_busy { keys = [] }
    if has_ridden and is_blow_near(tab) { keys = ["c"] }

    for key in keys { tab.key_down(key) }
    wait(200ms)
    for key in keys { tab.key_up(key) }
    if is_bird(tab, "soaring") {
      has_ridden = true
      return
    }
  }
}

test "the last tick brings on the sunset, with a clean map and a bonus for the daylight left" {
  set_time_limit(4m)
  tab = start_day(frame_rate: 10)
  var left = ticks_drawn(tab), has_ridden = false
  while tab.count(css("#ticks")) > 0 {
    left.retain(quarry => tab.count(css(quarry.selector)) > 0)
    bird = bird_position(tab)
    nearest = left.min_by(quarry => place_of(tab, quarry.patch).distance_to(bird)) else break
    chase(tab, nearest, edit has_ridden)
  }

  wait(2s)
  expect figure(tab, "summary") == "You picked 26 of Old Dozy's 26 ticks."
  expect tab.is_visible("Spotless!") and tab.count(css(".region:not(.clean)")) == 0
  expect tab.name_of(css(".chart")) == "Map of the hide. Every spot is clean."

  // Twenty small ticks and six fat ones are worth 380, and each that was snatched counts again.
  [ticks, cracks, bonus, score, best, launches, _] =
    tab.texts(css(".sunset dd")).map(number_in) else panic("a figure is missing")
  snatched = tab.count(css(".mark.snatched"))
  expect 380 + 10 * snatched <= ticks <= 380 + 30 * snatched and launches > 0 and cracks == 50
  expect bonus > 0 and bonus % 10 == 0 and score == ticks + cracks + bonus and best == score
}

fn number_in(text: Str) -> Int { text.cut(' ').0.to_int() else panic("{text} isn't a number") }
