// The picture that fills the window.
import ./art/buffalo { Figure }
import ./art/caking { Caking, dryness_of }
import ./art/face { expression_of }
import ./art/irritation { Irritation, Sights }
import ./art/marks { BitingTicks }
import ./art/oxpecker { Flaps, Oxpecker, activity_of }
import ./art/savanna { Savanna }
import ./art/sparks { Flourishes }
import ./art/svg { pair }
import ./art/wallow { Wallow }
import ./input
import ./play
import ./rules/anatomy { center_of }
import ./rules/flight { most_flaps }

pub view Scene() {
  <svg
    class="scene"
    viewBox="{pair(play.frame.corner)} {pair(play.frame.size)}"
    role="img"
    aria-label="An oxpecker on a buffalo"
    on.pointerdown={input.press_pointer(event, play.point_under(event), play.game)}
    on.pointermove={input.move_pointer(event, play.point_under(event), play.game)}
    on.pointerup={input.release_pointer(event)}
    on.pointercancel={input.release_pointer(event)}
  >
    <Savanna day={play.day} walked={play.journey}/>
    <g class="cast" class.gone={play.phase is :dusk(_) | :sunset}>
      <ellipse cx="60" cy="4" rx="520" ry="20" fill="#2c1a20" opacity="0.2"/>
      <Beast/>
      <Wallow posture={play.game.pose.posture} seconds={F64(play.game.elapsed) / 1000.0}/>
      <Flourishes sparks={play.sparks}/>
      <Player/>
    </g>
  </svg>
}

view Beast() {
  live ticks = play.game.ticks.all
  live mud = play.game.mud
  live dryness = dryness_of(@mud, play.game.elapsed)
  live tugged = play.game.tug?.tick
  live rapped = play.game.rap?.tick
  live itches = irritation.glows(play.game.temper)
  live threat = play.game.temper.mood.threat()

  <irritation.Paints/>
  <Figure buffalo={play.buffalo} pose={play.game.pose} expression={expression_of(play.game)}>
    view marks(part) {
      <Caking part={part} mud={@mud} dryness={@dryness}/>
      <Irritation part={part} itches={@itches} threat={@threat}/>
      <BitingTicks ticks={@ticks} part={part} mud={@mud} tugged={@tugged} rapped={@rapped}/>
    }
  </Figure>
  if play.game.temper.mood is :winding_up(aim) {
    <Sights
      position={play.game.pose.place(center_of(aim.spot))}
      progress={play.game.temper.progress()}
    />
  }
}

view Player() {
  live position = play.game.bird_position()
  live is_muddy = play.game.bird.is_muddy()

  <Oxpecker
    position={@position}
    bearing={play.bearing}
    activity={activity_of(play.game, play.controls)}
    is_muddy={@is_muddy}
  />
  if play.game.bird.stance is :flying(flight) {
    <Flaps position={@position} left={if @is_muddy { 0 } else { flight.flaps }} most={most_flaps}/>
  }
}
