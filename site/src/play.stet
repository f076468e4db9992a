// The game that's on the screen, and the loop that runs it.
import ./art/bearing { Bearing }
import ./input
import ./rules/bird { Controls }
import ./rules/camera { Camera }
import ./rules/game { Game }
import ./rules/herd { Buffalo }
import ./rules/scatter { scatter }
import ./rules/temper { longest_slice }
import ./rules/vector { Vector, at }

// A hidden tab gets no frames, so a longer gap than this counts as this long.
const longest_frame = 100

pub var game = new_game(:dozy)
pub var controls = Controls {}
pub var bearing = Bearing {}
var window_size = measure_window()
var camera = Camera { focus: at(0, -400), distance: 0.0 }

pub live frame = @camera.frame(@window_size)

fn new_game(buffalo: Buffalo) -> Game {
  Game(buffalo, scatter(buffalo.tick_count, Random.below(1_000_000_000)))
}

fn measure_window() -> Vector {
  (width, height) = Window.size()
  at(F64(max(width, 1)), F64(max(height, 1)))
}

task follow_window {
  loop {
    await Window.wait_for(["resize"])
    @window_size = measure_window()
  }
}

task animate {
  var last_frame = (await Window.next_frame()).to_int_clamped()
  loop {
    now = (await Window.next_frame()).to_int_clamped()
    advance(min(now - last_frame, longest_frame))
    last_frame = now
  }
}

fn advance(ms: Int) {
  for done in 0..ms by longest_slice {
    @controls = input.take_controls(way_to_pointer())
    _ = @game.advance(@controls, min(ms - done, longest_slice))
  }

  seconds = F64(ms) / 1000.0
  steer = if @controls.grip { none } else { @controls.steer }
  @bearing.follow(@game.bird.stance, @game.pose, steer, seconds)
  @camera = @camera.toward(Camera { focus: @game.bird_position(), distance: 0.0 }, seconds)
}

fn way_to_pointer() -> Vector? {
  @frame.point_under(try input.pointer_pixel, @window_size) - @game.bird_position()
}
