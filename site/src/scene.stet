// The picture that fills the window.
import ./art/buffalo { Figure }
import ./art/face { Expression }
import ./art/marks { BitingTicks }
import ./art/oxpecker { Flaps, Oxpecker, activity_of }
import ./art/savanna { Backdrop, Foreground }
import ./art/svg { pair }
import ./input
import ./play
import ./rules/flight { most_flaps }
import ./rules/game { day_length }

pub view Scene() {
  // The light changes in steps too small to see, so that most frames leave the colors alone.
  live day = F64(play.game.elapsed * 400 / day_length) / 400.0
  live ticks = play.game.ticks.all
  live tugged = play.game.tug?.tick

  <svg
    class="scene"
    viewBox="{pair(play.frame.corner)} {pair(play.frame.size)}"
    role="img"
    aria-label="An oxpecker on a buffalo"
    on.pointerdown={input.press_pointer(event)}
    on.pointermove={input.move_pointer(event)}
    on.pointerup={input.release_pointer(event)}
    on.pointercancel={input.release_pointer(event)}
  >
    <Backdrop day={@day} walked={play.game.walked}/>
    <Figure pose={play.game.pose} expression={Expression {}}>
      view marks(part) {
        <BitingTicks ticks={@ticks} part={part} tugged={@tugged}/>
      }
    </Figure>
    <Foreground day={@day} walked={play.game.walked}/>
    <Player/>
  </svg>
}

view Player() {
  live position = play.game.bird_position()
  live is_muddy = play.game.bird.is_muddy()

  <Oxpecker
    position={@position}
    bearing={play.bearing}
    activity={activity_of(play.game, play.controls)}
    is_muddy={@is_muddy}
  />
  if play.game.bird.stance is :flying(flight) {
    <Flaps position={@position} left={if @is_muddy { 0 } else { flight.flaps }} most={most_flaps}/>
  }
}
