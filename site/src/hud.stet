// What's laid over the picture during play.
import icons { Icon }
import ./advice { advice_for }
import ./art/marks { Bug }
import ./input
import ./play
import ./rules/game { day_length }
import ./signs { Signs }

pub view Hud() {
  live tally = play.game.ticks.tally()
  live seconds_left = play.game.seconds_left()

  <div class="readouts">
    <div class="upper">
      <div class="figures">
        <p class="pill">
          <svg viewBox="-16 -16 32 32" role="img" aria-label="Ticks"><Bug/></svg>
          <b id="ticks">"{@tally.collected} / {@tally.total}"</b>
        </p>
        <p class="pill"><b id="score">"{play.game.score()}"</b> <small>"pts"</small></p>
        <p class="pill" class.late={@seconds_left <= 10} role="timer" aria-label="Daylight left">
          <Icon name={icons.sun}/>
          <meter aria-hidden="true" max={day_length / 1000} value={@seconds_left}></meter>
          <b id="daylight">"{@seconds_left} s"</b>
        </p>
      </div>
      <Coach/>
    </div>
    <Signs/>
  </div>
  <Pads/>
}

view Coach() {
  live advice = advice_for(play.game, input.is_gripping, play.controls.is_staying())

  <div class="advice" role="status">
    if @advice is some(advice) {
      <p class.threat={advice.is_warning}><b>{advice.headline}</b> <span>{advice.detail}</span></p>
    }
  </div>
}

// These are for fingers, and they remind everyone else of the keys. They act as they're pressed,
// since a click would come too late.
view Pads() {
  <div class="pads">
    <button
      class="pad"
      tabindex="-1"
      aria-label="Grip"
      aria-pressed={input.is_gripping}
      on.pointerdown={input.press_grip_button(event)}
      on.pointerup={input.release_grip_button(event)}
      on.pointerleave={input.release_grip_button(event)}
      on.pointercancel={input.release_grip_button(event)}
      on.contextmenu.prevent={}
    >
      "Grip" <small>"hold C"</small>
    </button>
    <button
      class="pad hop"
      tabindex="-1"
      aria-label="Hop"
      on.pointerdown={input.hop()}
      on.contextmenu.prevent={}
    >
      "Hop" <small>"Space"</small>
    </button>
  </div>
}
