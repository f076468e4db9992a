import ./anatomy { Patch, center_of }
import ./bird { Controls }
import ./camera { Camera }
import ./herd { Buffalo }
import ./moves { Spot }
import ./mud { Mud }
import ./scatter { dawn }
import ./temper { Slice }
import ./ticks { Kind, Tick, Ticks }
import ./vector { at, polar }

table Screen | size: Vector {
  phone      | at(390, 800)
  sideways   | at(800, 360)
  desktop    | at(1280, 720)
}

// A day as the page runs it, with a view that follows the bird.
data Stage { game: Game, screen: Screen, camera: Camera }

fn stage_for(take game: Game, screen: Screen) -> Stage {
  Stage { screen, camera: Camera { focus: game.bird_position(), distance: 0.0 }, game }
}

// Old Dozy on a phone, with these ticks on the body, and one far away so that the day goes on.
fn phone_with(ticks: [(F64, F64, Kind)], crusts: [Spot] = []) -> Stage {
  near = ticks.map(((x, y, kind)) => Tick { patch: Patch { part: :body, point: at(x, y) }, kind })
  far = Tick { patch: center_of(:far_ear), kind: :small }
  stage_for(Game(:dozy, Ticks(near + [far]), Mud(crusts)), :phone)
}

fn phone_with_lump() -> Stage { phone_with([(100.0, -300.0, :small)], crusts: [:ribs]) }

fn Stage.point_under(self, pixel: Vector) -> Vector {
  @camera.frame(@screen.size).point_under(pixel, @screen.size)
}

fn Stage.pixel_of(self, tick: Size) -> Vector {
  frame = @camera.frame(@screen.size)
  (@game.pose.place(@game.ticks.all[tick].patch) - frame.corner) * (@screen.size.x / frame.size.x)
}

fn Stage.gap_to(self, tick: Size) -> F64 {
  @game.pose.place(@game.ticks.all[tick].patch).distance_to(@game.bird_position())
}

// The unpicked tick that a pixel is on, or the nearest if there are several.
fn Stage.tick_on(self, pixel: Vector) -> Size? {
  gaps = @game.ticks.all.map(tick => @game.pose.place(tick.patch).distance_to(@point_under(pixel)))
  List
    .filled_by(gaps.size, i => i)
    .filter(i => gaps[i] < 23.0 and @game.ticks.all[i].is_biting())
    .min_by(i => gaps[i])
}

fn Stage.press(self, pixel: Vector) -> Pointer { Pointer(1, pixel, @point_under(pixel), @game) }

fn Stage.move(self, edit finger: Pointer, pixel: Vector) {
  finger.move_to(pixel, @point_under(pixel), @game)
}

// Slides a finger straight down past the first tick, a pixel at a time, between these heights above
// its middle.
fn Stage.slide_down(self, from: Int, to: Int) -> Pointer {
  var finger = @press(@pixel_of(0) - at(0.0, F64(from)))
  for height in reverse to..from { @move(edit finger, @pixel_of(0) - at(0.0, F64(height))) }
  finger
}

fn Stage.steer(self, finger: Pointer) -> Vector? { finger.steer(@point_under(finger.pixel), @game) }

fn Stage.advance(edit self, steer: Vector?, ms: Slice) {
  _ = @game.advance(Controls { steer }, ms)
  goal = Camera { focus: @game.bird_position(), distance: 0.0 }
  @camera = @camera.toward(goal, F64(ms) / 1000.0)
}

// Plays until something is so, which has to be within this many milliseconds.
fn Stage.play_until(edit self, finger: Pointer, ms: Int, is_so: fn(Game) -> Bool) {
  for _ in 0..ms / 20 {
    if is_so(@game) { break }
    @advance(@steer(finger), 20)
  }

  expect is_so(@game)
}

fn Stage.play(edit self, finger: Pointer, ms: Int) {
  end = @game.elapsed + ms
  @play_until(finger, ms, game => game.elapsed >= end)
}

// A finger is pressed on a tick, and kept there for this many seconds.
type Seconds = Int where 1 <= it <= 30
data Press { tick: u8, seconds: Seconds, trembles: Bool }

test "a bird that's sent to ticks by a still finger goes to each, stops there, and never falls" (
  buffalo: Buffalo,
  seed: Int,
  screen: Screen,
  frame: Slice,
  presses: List<Press>,
) {
  set_time_limit(120s)
  var stage = stage_for(dawn(buffalo, seed), screen)
  for press in presses {
    while stage.game.bird.patch() is none and not stage.game.is_over() { stage.advance(none, 20) }
    tick = Int(press.tick) % stage.game.ticks.all.size
    if not stage.game.ticks.all[tick].is_biting() { continue }
    (pixel, end) = (stage.pixel_of(tick), stage.game.elapsed + press.seconds * 1000)
    var finger = stage.press(pixel)
    while stage.game.elapsed < end and not stage.game.is_over() {
      if press.trembles {
        stage.move(edit finger, pixel + polar(F64(stage.game.elapsed), 9.9))
      }

      steer = stage.steer(finger)
      if stage.game.bird.is_launched() or not stage.game.ticks.all[tick].is_biting() {
        expect steer is none
      } else if stage.gap_to(tick) >= 34.0 and stage.game.rap?.tick != tick {
        expect steer is not none
      } else if stage.gap_to(tick) < 20.0 {
        expect steer is none
      }

      stage.advance(steer, frame)
    }
  }

  expect stage.game.falls == 0
}

test "a fat tick of the flank is tugged out, and the finger then steers nothing until it's moved" {
  var stage = phone_with([(-200.0, -330.0, :fat)])
  stage.screen = each(Screen.phone, Screen.desktop)
  pixel = stage.pixel_of(0)
  expect stage.game.ticks.all[0].patch.spot() == :flank
  var finger = stage.press(pixel)
  stage.play_until(finger, 3000, game => game.score() == 30)
  expect (stage.pixel_of(0).distance_to(pixel) > 30.0) == (stage.screen == :phone)
  stance = stage.game.bird.stance
  stage.play(finger, 2000)
  expect stage.game.bird.stance == stance
  stage.move(edit finger, pixel + at(0, 10))
  expect stage.steer(finger) is none
  stage.move(edit finger, pixel + at(0, 40))
  expect stage.steer(finger) is some(way) and way.y > 0.5
}

test "a finger that stays with a tick takes the bird back to it after a swipe to the head" {
  // The blow comes for the rump while the bird is on its way to the ribs.
  var stage = phone_with([(-270.0, -412.0, :small), (35.0, -305.0, :small)], crusts: [:rump])
  stage.play_until(stage.press(stage.pixel_of(0)), 6000, game => game.temper.mood is :striking(_))
  finger = stage.press(stage.pixel_of(1))
  stage.play_until(finger, 200, game => game.bird.is_launched())
  var alone = copy stage
  while alone.game.bird.is_launched() {
    alone.advance(none, 20)
    stage.play(finger, 20)
  }

  expect stage.game.bird == alone.game.bird and stage.game.bird_position().x > 400.0
  stage.play_until(finger, 6000, game => game.ticks.all[1].fate == :pecked)
}

test "in a launch, a finger steers for a tick that's new to it, and not for one that it follows" {
  ticks = [(35.0, -305.0, Kind.small), (-200.0, -330.0, Kind.small), (150.0, -300.0, Kind.small)]
  var stage = phone_with(ticks, crusts: [:ribs])
  stage.play_until(stage.press(stage.pixel_of(0)), 6000, game => game.temper.mood is :striking(_))
  var finger = stage.press(stage.pixel_of(1) + at(-8, 0))
  stage.play(finger, 400)
  stage.move(edit finger, stage.pixel_of(1) + at(8, 0))
  expect stage.game.bird.is_launched() and stage.steer(finger) is none
  expect stage.steer(stage.press(stage.pixel_of(1))) is some(way) and way.x < 0.0
  stage.move(edit finger, stage.pixel_of(2))
  expect stage.steer(finger) is some(way) and way.x > 0.0
}

test "a finger stays with its tick through a roll and the setting of the mud" {
  var stage = phone_with([(-40.0, -185.0, :fat)], crusts: [:belly])
  finger = stage.press(stage.pixel_of(0))
  stage.play_until(finger, 6000, game => game.temper.mood is :winding_up(_))
  while stage.game.elapsed < 30_000 { _ = stage.game.advance(Controls { grip: true }, 20) }
  expect stage.game.mud.sets_at > 20_000 and stage.game.mud.coat(:belly) == :crusted
  for _ in 0..50 { stage.advance(at(0, -1), 20) }
  stage.play_until(finger, 2000, game => game.rap?.tick == 0)
}

test "a still finger on the tail's tick gets it" {
  var stage = stage_for(dawn(:dozy, each(0..10)), :phone)
  tick = Int(Spot.tail)
  expect stage.game.ticks.all[tick].patch.part == :tail_tuft
  finger = stage.press(stage.pixel_of(tick))

  // A swipe may send the bird to the head on its first try.
  stage.play_until(finger, 30_000, game => not game.ticks.all[tick].is_biting())
}

// Each spot has one of the first fifteen ticks. The bird grips as each blow lands.
test "a still finger brings the bird to its tick from any other, with little walking to spare" (
  seed: Int,
  frame: Slice,
  spots: List<Spot>,
) {
  set_time_limit(120s)
  var stage = stage_for(dawn(:dozy, seed), :phone)
  for spot in spots {
    tick = Int(spot)
    if not stage.game.ticks.all[tick].is_biting() { continue }
    finger = stage.press(stage.pixel_of(tick))

    // A bird goes 105 units a second, and the way around is never 600 longer.
    var time_left = (stage.gap_to(tick) + 600.0) / 105.0
    while stage.steer(finger) is some(steer) and not stage.game.is_over() {
      grip = stage.game.temper.mood is :striking(_) | :recovering(_) or stage.game.bird.is_muddy()
      _ = stage.game.advance(Controls { steer, grip }, frame)
      if not grip { time_left -= F64(frame) / 1000.0 }
      expect time_left > 0.0
    }

    expect stage.game.is_over() or stage.gap_to(tick) < 34.0 or stage.game.rap?.tick == tick
  }
}

test "a finger that's slid to rest 5 pixels above a lump's middle brings the bird to rap there" {
  var stage = phone_with_lump()
  stage.play_until(stage.slide_down(each(40..=50), 5), 4000, game => game.rap?.tick == 0)
}

test "a finger that's slid to a lump's middle keeps it through a slip of 2 pixels" {
  var stage = phone_with_lump()
  var finger = stage.slide_down(each(40..=50), 0)
  stage.play(finger, 1200)
  stage.move(edit finger, finger.pixel + at(0, 2))
  stage.play_until(finger, 3000, game => game.rap?.tick == 0)
}

test "a finger that's slid right across a lump steers as usual" {
  stage = phone_with_lump()
  finger = stage.slide_down(each(40..=50), -40)
  expect finger.hold is none and stage.steer(finger) == stage.steer(stage.press(finger.pixel))
}

// A straight slide that ends near a tick, with a frame after each move. Lengths are in pixels.
type Length = Int where 11 <= it <= 200
type Stride = Int where 1 <= it <= 30
type Miss = Int where 0 <= it <= 20
data Slide { tick: u8, miss: Miss, angle: u8, length: Length, stride: Stride }

test "a finger keeps the tick that its slide ends on, whatever then goes by as it trembles" (
  buffalo: Buffalo,
  seed: Int,
  screen: Screen,
  frame: Slice,
  slide: Slide,
) {
  set_time_limit(120s)
  var stage = stage_for(dawn(buffalo, seed), screen)
  tick = Int(slide.tick) % stage.game.ticks.all.size
  end = stage.pixel_of(tick) + polar(F64(slide.angle) * 2.0, F64(slide.miss))
  var finger = stage.press(end + polar(F64(slide.angle), F64(slide.length)))
  for left in reverse 0..slide.length {
    if left % slide.stride != 0 { continue }
    stage.advance(stage.steer(finger), frame)
    stage.move(edit finger, end + polar(F64(slide.angle), F64(left)))
  }

  held = finger.hold?.tick
  if stage.tick_on(end) is some(under) { expect held == under }

  // It may keep a tick that it has only just left, but no other.
  if held is some(kept) and slide.stride > 10 and slide.length % slide.stride == 0 {
    expect stage.tick_on(end) == kept
  }

  stage.play(finger, 320)
  for i in 0..100 {
    stage.move(edit finger, end + polar(F64(i), if held is none { 4.9 } else { 9.9 }))
    expect finger.hold?.tick == held
    stage.advance(stage.steer(finger), 20)
  }

  // This is more than 10 pixels from anywhere that it has been on its tick.
  away = end + polar(F64(slide.angle), 21.0)
  stage.move(edit finger, away)
  expect finger.hold?.tick == stage.tick_on(away)
}

test "a short slide from just off a lump catches it, but no tremble does" {
  stage = phone_with_lump()
  expect stage.slide_down(13, 7).hold?.tick == 0 and stage.slide_down(13, 9).hold is none
}

test "a finger that's pressed on a lump's edge and nudged to its middle keeps it through a slip" {
  var stage = phone_with_lump()
  var finger = stage.slide_down(9, 0)
  stage.play(finger, 1200)
  stage.move(edit finger, finger.pixel + at(0, 2))
  expect stage.tick_on(finger.pixel) is none and finger.hold?.tick == 0
}

test "a tick that passes under a finger on empty hide doesn't catch it, even as it trembles" {
  var stage = phone_with_lump()
  pixel = stage.pixel_of(0) - at(40, 0)
  var finger = stage.press(pixel), frames_on_lump = 0
  for i in 0..150 {
    stage.move(edit finger, pixel + polar(F64(i), 4.9))
    stage.advance(stage.steer(finger), 20)
    if stage.tick_on(finger.pixel) == 0 { frames_on_lump += 1 }
    expect finger.hold is none
  }

  expect frames_on_lump > 10
}

test "once its tick has scrolled away, a finger keeps it 10 pixels off, and loses it at 11" {
  var stage = phone_with_lump()
  var finger = stage.slide_down(each(0, 45), 0)
  rest = finger.pixel
  stage.play(finger, 1200)
  for slid in 1..=11 {
    stage.move(edit finger, rest + at(0.0, F64(slid) - 0.001))
    expect (slid, finger.hold is none) == (slid, slid == 11)
  }
}
