// The game that's on the screen, and the loop that runs it.
import ./art/bearing { Bearing }
import ./art/sparks { Sparks }
import ./input
import ./records
import ./rules/bird { Controls }
import ./rules/camera { Camera }
import ./rules/game { Game, day_length }
import ./rules/herd { Buffalo }
import ./rules/scatter { dawn }
import ./rules/temper { longest_slice }
import ./rules/vector { Vector, at, ease, mix }
import ./sound

// A hidden tab gets no frames, so a longer gap than this many milliseconds counts as this long.
const longest_frame = 100

const dusk_length = 1400

// On the title screen, a day goes by with nobody at the controls. Dusk is the moment between the
// end of play and the map, in which the sun finishes setting.
pub type Phase = title | playing | paused | dusk(elapsed: Int) | sunset

pub var phase = Phase.title
pub var game = new_game(:dozy)
pub var controls = Controls {}
pub var sparks = Sparks()
pub var bearing = Bearing {}

// How far the scenery has slid, which carries on from one game to the next.
pub var journey = 0.0

var window_size = measure_window()
var camera = Camera { focus: at(0, -400), distance: 1.0 }

pub live buffalo = @game.temper.buffalo
pub live frame = @camera.frame(@window_size)

// The time of day, from 0 to 1, in steps too small to see. So most frames leave the colors alone.
pub live day = (
  400.0 * match @phase {
    :title => 0.0
    :playing | :paused => @day_played
    :dusk(elapsed) => mix(@day_played, 1.0, ease(0.0, F64(dusk_length), F64(elapsed)))
    :sunset => 1.0
  }
).round() / 400.0

live day_played = F64(@game.elapsed) / F64(day_length)

fn new_game(chosen: Buffalo) -> Game { dawn(chosen, Random.below(1_000_000_000)) }

pub fn show_title(chosen: Buffalo) {
  begin_day(chosen)
  enter(:title)
}

pub fn start(chosen: Buffalo) {
  sound.wake()
  begin_day(chosen)
  enter(:playing)
}

fn begin_day(chosen: Buffalo) {
  @game = new_game(chosen)
  @sparks = Sparks()
}

pub fn pause() {
  if @phase == :playing { enter(:paused) }
}

pub fn resume() {
  if @phase == :paused { enter(:playing) }
}

fn enter(next: Phase) {
  input.release_all()
  if @phase == :paused and next == :playing { input.take_up_grip_keys() }
  @phase = next
}

fn measure_window() -> Vector {
  (width, height) = Window.size()
  at(F64(max(width, 1)), F64(max(height, 1)))
}

task follow_window {
  loop {
    await Window.wait_for(["resize"])
    @window_size = measure_window()
  }
}

// A page that's kept for Back and Forward gets no blur, and one that's hidden may not either.
task pause_when_away {
  loop {
    await Window.wait_for(["blur", "pagehide", "visibilitychange"])
    pause()
    input.forget_grip_keys()
  }
}

task animate {
  run while @phase is not (:paused | :sunset)

  var last_frame = (await Window.next_frame()).to_int_clamped()
  loop {
    now = (await Window.next_frame()).to_int_clamped()
    ms = (now - last_frame).clamp(0, longest_frame)
    last_frame = now
    advance_game(ms)
    follow_bird(F64(ms) / 1000.0)
    if @game.is_over() { end_day(ms) }
  }
}

fn end_day(ms: Int) {
  match @phase {
    :title => show_title(@buffalo)
    :playing => {
      records.record(@buffalo, @game.score())
      enter(:dusk(0))
    }
    :dusk(elapsed) => enter(if elapsed + ms < dusk_length { :dusk(elapsed + ms) } else { :sunset })
    :paused | :sunset => {}
  }
}

fn advance_game(ms: Int) {
  walked = @game.walked
  for done in 0..ms by longest_slice {
    @controls = if @phase == :playing { input.take_controls(pointer_steer()) } else { Controls {} }
    for event in @game.advance(@controls, min(ms - done, longest_slice)) {
      if @phase != :playing { continue }
      @sparks.mark(event, @game)
      sound.announce(event)
    }
  }

  @sparks.follow(@game)
  @journey += @game.walked - walked
}

pub fn point_under(event: PointerEvent) -> Vector {
  @frame.point_under(input.pixel_of(event), @window_size)
}

fn pointer_steer() -> Vector? {
  pointer = try input.newest_pointer
  pointer.steer(@frame.point_under(pointer.pixel, @window_size), @game)
}

fn follow_bird(seconds: F64) {
  steer = if @controls.grip { none } else { @controls.steer }
  @bearing.follow(@game.bird.stance, @game.pose, steer, seconds)
  distance = if @phase == :title { 1.0 } else { 0.0 }
  @camera = @camera.toward(Camera { focus: @game.bird_position(), distance }, seconds)
}
