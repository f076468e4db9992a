import test_tabs { BoundingBox, BrowserTab, css, wait }
import ../helpers { desktop, hold_key, numbers_in, position_of, start_day }
import ../rules/herd { Buffalo }
import ../rules/vector { Transform, mix, scale, shift }

with test_tabs

// A gripping bird picks nothing.
fn sit_out_day(tab: BrowserTab) {
  tab.key_down("c")
  wait(93s)
  tab.key_up("c")
}

fn grown(box: BoundingBox, by: F64) -> BoundingBox {
  BoundingBox {
    x: box.x - by,
    y: box.y - by,
    width: box.width + 2.0 * by,
    height: box.height + 2.0 * by,
  }
}

// A box leaves out the shape's stroke, so it takes a gap to be sure that two don't touch.
fn expect_apart(boxes: [BoundingBox], gap: F64 = 2.0) {
  for i, box in boxes {
    expect boxes[..i].filter(other => other.overlaps(grown(box, gap))) == []
  }
}

fn expect_nothing_hidden(tab: BrowserTab, tick_count: Int) {
  marks = tab.bounding_boxes(css(".mark"))
  labels = tab.bounding_boxes(css(".label"))
  expect marks.size == tick_count and labels.size == 15
  expect_apart(marks + labels)
}

test "after a day on Thunder, no tick's mark covers a name or a count" {
  set_time_limit(4m)
  tab = start_day(buffalo: :thunder, frame_rate: 10)
  sit_out_day(tab)
  tab.resize(1280, 720)
  expect_nothing_hidden(tab, 54)
}

test "day after day on each buffalo, every tick has its mark, and none touches a label" {
  set_time_limit(8m)
  buffalo = each(Buffalo.all)
  tab = start_day(buffalo: buffalo, window: desktop, frame_rate: 10)
  for _ in 0..3 {
    sit_out_day(tab)
    expect_nothing_hidden(tab, buffalo.tick_count)
    tab.click("Another day")
  }
}

// No part of either kind of mark is further than this from its tick, in the map's units.
const mark_reach = 17.0

// Takes a point of the map to its pixel in the window, going by where the tail's dot is drawn.
fn map_to_window(tab: BrowserTab) -> Transform {
  dot = ".leader-tail circle"
  box = tab.bounding_box(css(dot))
  radius = numbers_in(tab, dot, "r")[0]
  size = box.width / (2.0 * radius)
  shift(at(radius, radius) - position_of(tab, dot))
    .then(scale(size, size))
    .then(shift(at(box.x, box.y)))
}

// Whether a tick on any patch of the hide could have its mark in this part of the window.
fn could_be_marked(box: BoundingBox, to_window: Transform) -> Bool {
  pose = standing()
  low = to_window.undo(at(box.x, box.y)) - at(mark_reach, mark_reach)
  high = to_window.undo(at(box.x + box.width, box.y + box.height)) + at(mark_reach, mark_reach)
  for across in 0..=40 {
    for down in 0..=20 {
      point = at(mix(low.x, high.x, F64(across) / 40.0), mix(low.y, high.y, F64(down) / 20.0))
      if pose.patch_at(point) is not none { return true }
    }
  }

  false
}

// A count such as 12/12 is under twice as wide as the shortest, such as 0/1.
fn widest_label(tab: BrowserTab, spot: Spot) -> BoundingBox {
  box = tab.bounding_box(css(".label-{spot.name}"))
  count = css(".label-{spot.name} .count")
  if not tab.is_visible(count) { return box }
  width = max(box.width, 2.0 * tab.bounding_box(count).width)
  BoundingBox { ..box, x: box.x - (width - box.width) / 2.0, width }
}

test "wherever on the hide the ticks bit, and however many were picked, no label could be covered" {
  set_time_limit(4m)
  tab = start_day(buffalo: :thunder, frame_rate: 10)
  sit_out_day(tab)
  for (width, height) in [(1280, 720), (390, 800), (800, 360)] {
    tab.resize(width, height)
    to_window = map_to_window(tab)
    expect tab.bounding_boxes(css(".mark")).all(mark => could_be_marked(mark, to_window))
    labels = Spot.all.map(spot => widest_label(tab, spot))
    expect_apart(labels)
    expect (width, Spot.all.filter(spot => could_be_marked(labels[Int(spot)], to_window)))
      == (width, [])
  }
}

// The spots whose labels are within 12 units of this point of the map.
fn labels_by(point: Vector, labels: [BoundingBox], to_window: Transform) -> List<Spot> {
  pixel = to_window.apply(point)
  around = grown(
    BoundingBox { x: pixel.x, y: pixel.y, width: 0.0, height: 0.0 },
    12.0 * to_window.x_axis.x,
  )
  Spot.all.filter(spot => labels[Int(spot)].overlaps(around))
}

test "a line joins each label to its own spot, and passes no other label" {
  set_time_limit(4m)
  tab = start_day(frame_rate: 10)
  sit_out_day(tab)
  tab.resize(1280, 720)
  to_window = map_to_window(tab)
  labels = Spot.all.map(spot => tab.bounding_box(css(".label-{spot.name}")))
  for spot in Spot.all {
    line = tab.attribute(css(".leader-{spot.name} path"), "d") else ""
    [x, y, end_x, end_y] = line.replace("M", "").words().list().filter_map(word => word.to_float())
      else panic("that isn't a line")
    (start, end) = (at(x, y), at(end_x, end_y))
    expect start == position_of(tab, ".leader-{spot.name} circle")
    expect standing().patch_at(start)?.spot() == spot
    expect labels_by(end, labels, to_window) == [spot]
    for step in 0..20 {
      passed = labels_by(start.toward(end, F64(step) / 20.0), labels, to_window)
      expect passed.filter(other => other != spot) == []
    }
  }
}

// A line of text is up to a fifth taller than its type.
fn expect_type_of_11_pixels(tab: BrowserTab, selector: Str) {
  sizes = tab.bounding_boxes(css(selector)).map(box => box.height / 1.2)
  expect (selector, sizes.size, sizes.filter(size => size < 11.0)) == (selector, 15, [])
}

const names: List<Text> = [
  "tail", "rump", "haunch", "flank", "back", "ribs", "withers", "shoulder", "neck", "face",
  "near ear", "far ear", "belly", "hind legs", "forelegs",
]

test "on a phone, either way up, every name and count can be read, and every button reached" {
  set_time_limit(4m)
  (width, height) = each((390, 800), (800, 360))
  tab = start_day(buffalo: :thunder, window: (width, height), frame_rate: 10)
  for button in ["Another day", "Choose a buffalo"] {
    sit_out_day(tab)
    expect tab.texts(css(".sunset .name")) == names
    totals =
      tab.texts(css(".sunset .count")).filter_map(count => count.strip_prefix("0/")?.to_int())
    expect totals.size == 15 and totals.sum() == 54
    expect_type_of_11_pixels(tab, ".sunset .name")
    expect_type_of_11_pixels(tab, ".sunset .count")
    expect_type_of_11_pixels(tab, ".sunset .letter")
    expect_apart(
      tab.bounding_boxes(css(".sunset :is(hgroup, figure, dl, footer button), .tools button"))
    )
    tab.scroll_by(css("#summary"), 0.0, 500.0)
    legend = tab.bounding_box(css("figcaption"))
    expect legend.y + legend.height < F64(height)
    tab.click("Mute")
    tab.click("Mute")
    tab.click(button)
  }

  expect tab.is_checked("Thunder")
}

test "in a window of any shape, the names and counts can be read, and nothing covers them" {
  set_time_limit(4m)
  tab = start_day(buffalo: :thunder, frame_rate: 10, has_touch_screen: each(false, true))
  sit_out_day(tab)
  for width in [320, 390, 568, 760, 800, 830, 1024, 1200, 1201, 1280, 1920] {
    for height in [320, 360, 545, 568, 720, 1080] {
      if width < 568 and height < 568 { continue }
      tab.resize(width, height)
      expect_type_of_11_pixels(tab, ".sunset .name")
      expect_type_of_11_pixels(tab, ".sunset .count")
      expect not tab.overflows_horizontally(css(".sunset"))

      // Nothing above the top of the card can be scrolled to.
      expect tab.bounding_box(css(".chart")).y > tab.bounding_box(css(".sunset")).y

      // The buttons here are the zoom's.
      expect_apart(
        tab.bounding_boxes(css("figure :is(.mark, .label text, li > *, button)")),
        gap: 0.0,
      )

      // All of the card but its padding may scroll past Mute.
      expect not grown(tab.bounding_box(css(".sunset")), -16.0).overlaps(tab.bounding_box("Mute"))
    }
  }
}

test "the list on a phone has the map's own names and counts, under the letters that stand for them" {
  set_time_limit(4m)
  tab = start_day(buffalo: :thunder, frame_rate: 10)
  hold_key(tab, "down", 3s)
  sit_out_day(tab)
  labels = Spot.all.map(spot => tab.texts(css(".label-{spot.name} text")).join(" "))
  expect labels.any(label => not label.contains(" 0/")) and not tab.is_visible(css(".spots"))

  tab.resize(390, 800)
  letters = Spot.all.map(spot => tab.texts(css(".label-{spot.name} text")).join(" "))
  expect letters.join("") == "ABCDEFGHIJKLMNO"
  for i, label in labels {
    expect tab.texts(css(".spots li:nth-child({i + 1}) > *")).join(" ") == "{letters[i]} {label}"
  }
}
