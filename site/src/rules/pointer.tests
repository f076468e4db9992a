import ./bird { Controls }
import ./camera { Camera }
import ./herd { Buffalo }
import ./scatter { dawn_mud, scatter }
import ./temper { Slice }
import ./vector { at, polar }

table Screen | size: Vector {
  phone      | at(390, 800)
  sideways   | at(800, 360)
  desktop    | at(1280, 720)
}

// A day as the page runs it, with a view that follows the bird.
data Stage { game: Game, screen: Screen, camera: Camera }

fn stage_for(take game: Game, screen: Screen) -> Stage {
  Stage { screen, camera: Camera { focus: game.bird_position(), distance: 0.0 }, game }
}

fn dawn(buffalo: Buffalo, seed: Int) -> Game {
  Game(buffalo, scatter(buffalo.tick_count, seed), dawn_mud(buffalo.crust_count, seed))
}

fn Stage.point_under(self, pixel: Vector) -> Vector {
  @camera.frame(@screen.size).point_under(pixel, @screen.size)
}

fn Stage.pixel_of(self, tick: Size) -> Vector {
  frame = @camera.frame(@screen.size)
  (@game.pose.place(@game.ticks.all[tick].patch) - frame.corner) * (@screen.size.x / frame.size.x)
}

fn Stage.gap_to(self, tick: Size) -> F64 {
  @game.pose.place(@game.ticks.all[tick].patch).distance_to(@game.bird_position())
}

fn Stage.press(self, pixel: Vector) -> Pointer { Pointer(1, pixel, @point_under(pixel), @game) }

fn Stage.move(self, edit finger: Pointer, pixel: Vector) {
  finger.move_to(pixel, @point_under(pixel), @game)
}

fn Stage.steer(self, finger: Pointer) -> Vector? { finger.steer(@point_under(finger.pixel), @game) }

fn Stage.advance(edit self, steer: Vector?, ms: Slice) {
  _ = @game.advance(Controls { steer }, ms)
  goal = Camera { focus: @game.bird_position(), distance: 0.0 }
  @camera = @camera.toward(goal, F64(ms) / 1000.0)
}

// A finger is pressed on a tick, and kept there for this many seconds.
type Seconds = Int where 1 <= it <= 30
data Press { tick: u8, seconds: Seconds, trembles: Bool }

test "a bird that's sent to ticks by a still finger goes to each, stops there, and never falls" (
  buffalo: Buffalo,
  seed: Int,
  screen: Screen,
  frame: Slice,
  presses: List<Press>,
) {
  set_time_limit(120s)
  var stage = stage_for(dawn(buffalo, seed), screen)
  for press in presses {
    while stage.game.bird.patch() is none and not stage.game.is_over() { stage.advance(none, 20) }
    tick = Int(press.tick) % stage.game.ticks.all.size
    if not stage.game.ticks.all[tick].is_biting() { continue }
    (pixel, end) = (stage.pixel_of(tick), stage.game.elapsed + press.seconds * 1000)
    var finger = stage.press(pixel)
    while stage.game.elapsed < end and not stage.game.is_over() {
      if press.trembles {
        stage.move(edit finger, pixel + polar(F64(stage.game.elapsed), 9.9))
      }

      steer = stage.steer(finger)
      if stage.game.bird.is_launched() or not stage.game.ticks.all[tick].is_biting() {
        expect steer is none
      } else if stage.gap_to(tick) >= 34.5 {
        expect steer is not none
      } else if stage.gap_to(tick) < 20.0 {
        expect steer is none
      }

      stage.advance(steer, frame)
    }
  }

  expect stage.game.falls == 0
}
