// What the page tests share: beginning a day, reading the page back, and playing it.
import test_tabs { BrowserTab, css, open_blank_tab, role, wait }
import ./rules/anatomy { Part, Patch, center_of }
import ./rules/camera { Frame }
import ./rules/herd { Buffalo }
import ./rules/moves { Spot }
import ./rules/vector { Transform, Vector, at }

// A window's width and height, in pixels.
pub const phone = (390, 800)
pub const desktop = (1280, 720)

// Begins a day, and lets no time pass. With a `crust`, it starts over until that's the only one.
// It mutes the page, since sound would move the test to Chromium, which is much slower.
pub fn start_day(
  buffalo: Buffalo = :dozy,
  window: (Int, Int)? = none,
  frame_rate: Int = 20,
  crust: Spot? = none,
  has_touch_screen: Bool = false,
) -> BrowserTab {
  tab = open_blank_tab()
  if has_touch_screen { tab.add_touch_screen() }
  tab.visit("/")
  if window is some((width, height)) { tab.resize(width, height) }
  tab.set_frame_rate(frame_rate)
  tab.click("Mute")
  tab.click(buffalo.title)
  tab.click("Hop on")
  while crust is some(spot) and spots_drawn(tab, "crusted") != [spot] {
    tab.press("p")
    tab.click("Start over")
  }

  tab
}

// The view closes in from the title's, and until then the picture moves under a pointer.
pub fn let_view_settle() { wait(2s) }

pub fn numbers_in(tab: BrowserTab, selector: Str, attribute: Str) -> List<F64> {
  text = tab.attribute(css(selector), attribute) else panic("{selector} has no {attribute}")
  text.replace("(", " ").replace(")", " ").words().list().filter_map(word => word.to_float())
}

pub fn position_of(tab: BrowserTab, selector: Str) -> Vector {
  numbers = numbers_in(tab, selector, "transform")
  at(numbers[0], numbers[1])
}

pub fn bird_position(tab: BrowserTab) -> Vector { position_of(tab, ".oxpecker") }

pub fn transform_of(tab: BrowserTab, selector: Str) -> Transform {
  [a, b, c, d, e, f] = numbers_in(tab, selector, "transform") else panic("that isn't a matrix")
  Transform { x_axis: at(a, b), y_axis: at(c, d), origin: at(e, f) }
}

// The piece of the picture that the window shows.
pub fn view_of(tab: BrowserTab) -> Frame {
  [x, y, width, height] = numbers_in(tab, ".scene", "viewBox") else panic("that isn't a box")
  Frame { corner: at(x, y), size: at(width, height) }
}

// Where a patch of skin is drawn now.
pub fn place_of(tab: BrowserTab, patch: Patch) -> Vector {
  transform_of(tab, ".scene .part-{patch.part.name}").apply(patch.point)
}

// Where the bird is drawn on the body's skin.
pub fn bird_on_body(tab: BrowserTab) -> Vector {
  transform_of(tab, ".scene .part-body").undo(bird_position(tab))
}

pub fn is_bird(tab: BrowserTab, activity: Str) -> Bool {
  tab.count(css(".oxpecker.{activity}")) == 1
}

pub fn spots_drawn(tab: BrowserTab, coat: Str) -> List<Spot> {
  Spot.all.filter(spot => tab.count(css(".{coat}.cake-{spot.name}")) > 0)
}

// The selector matches this tick alone, and matches nothing once that's picked.
pub data DrawnTick { patch: Patch, selector: Text }

// The unpicked ticks on these parts that have this class.
pub fn ticks_drawn(
  tab: BrowserTab,
  parts: [Part] = Part.all,
  class: Str = "tick",
) -> List<DrawnTick> {
  parts.flat_map(part => {
    ticks = ".part-{part.name} > .{class}"
    List.filled_by(tab.count(css(ticks)), i => {
      nth = "{ticks}:nth-child({i + 1} of .{class})"
      transform = tab.attribute(css(nth), "transform") else panic("{nth} has no transform")
      DrawnTick {
        patch: Patch { part, point: position_of(tab, nth) },
        selector: ".part-{part.name} > .tick[transform='{transform}']",
      }
    })
  })
}

// Of the body's ticks that have this class, the one that's nearest to a point on the body.
pub fn nearest_tick(tab: BrowserTab, point: Vector, class: Str = "tick") -> DrawnTick {
  ticks_drawn(tab, parts: [:body], class: class).min_by(tick => tick.patch.point.distance_to(point))
    else panic("the body has no .{class}")
}

pub fn nearest_lump(tab: BrowserTab) -> DrawnTick {
  nearest_tick(tab, bird_on_body(tab), class: "buried")
}

pub fn figure(tab: BrowserTab, id: Str) -> Text { tab.texts(css("#{id}")).join(" ") }

pub fn advice(tab: BrowserTab) -> List<Text> { tab.texts(css(".advice :is(b, span)")) }

pub fn is_paused(tab: BrowserTab) -> Bool { tab.is_visible(role(:dialog, "Paused")) }

pub fn is_muted(tab: BrowserTab) -> Bool {
  tab.attribute(css(".tools [aria-label=Mute]"), "aria-pressed") == "true"
}

pub fn hold_key(tab: BrowserTab, key: Str, time: Duration) {
  tab.key_down(key)
  wait(time)
  tab.key_up(key)
}

// Waits, and returns how far to the right the bird has gone meanwhile.
pub fn distance_rightward(tab: BrowserTab, time: Duration) -> F64 {
  start = bird_on_body(tab)
  wait(time)
  bird_on_body(tab).x - start.x
}

// Steers with the arrow keys until the bird is by a point on the body.
pub fn scramble_to(tab: BrowserTab, goal: Vector) {
  for _ in 0..100 {
    way = goal - bird_on_body(tab)
    if way.length() < 12.0 { return }
    across = if way.x > 0.0 { "right" } else { "left" }
    along = if way.y > 0.0 { "down" } else { "up" }
    hold_key(tab, if way.x.abs() > way.y.abs() { across } else { along }, 100ms)
  }

  panic("the bird didn't get there")
}

// Paces to and fro on the spot until the buffalo takes aim.
pub fn provoke(tab: BrowserTab) {
  for i in 0..40 {
    if tab.count(css(".sights")) > 0 { return }
    hold_key(tab, if i % 2 == 0 { "right" } else { "left" }, 150ms)
  }

  panic("the buffalo wasn't provoked")
}

// The walk to a spot on the body may provoke blows at others, which the bird grips through.
pub fn provoke_at(tab: BrowserTab, spot: Spot) {
  for _ in 0..5 {
    scramble_to(tab, center_of(spot).point)
    provoke(tab)
    if tab.count(css(".target.shaken-{spot.name}")) > 0 { return }
    hold_key(tab, "c", 3s)
  }

  panic("the buffalo didn't aim there")
}

// The bird stops a little short, since more steps on the crust could provoke a blow by themselves.
// It grips there, so it has yet to rap.
pub fn grip_by_a_lump(tab: BrowserTab) {
  lump = nearest_lump(tab).patch.point
  scramble_to(tab, lump + (bird_on_body(tab) - lump).limited_to(20.0))
  tab.key_down("c")
}
