// What's out of sight, beyond each side of a narrow window.
import icons { Icon }
import ./art/marks { Bug }
import ./play
import ./rules/anatomy { Patch, center_of }
import ./rules/camera { Side }

pub view Signs() {
  <div class="signs">
    for side in Side.all { <Sign side={side}/> }
  </div>
}

fn is_beyond(side: Side, patch: Patch) -> Bool {
  play.frame.side_hiding(play.game.pose.place(patch)) == side
}

view Sign(side: Side) {
  live count = play.game.ticks.all.count(tick => tick.is_biting() and is_beyond(side, tick.patch))
  live threat = play.game.temper.mood.threat()

  <div class="side {side.name}">
    if @count > 0 {
      <p
        class="beyond"
        role="img"
        aria-label="{@count.with_noun("tick", "ticks")} to the {side.name}"
      >
        <svg viewBox="-16 -16 32 32"><Bug/></svg>
        <b>"{@count}"</b>
      </p>
    }
    if @threat is some(aim) and is_beyond(side, center_of(aim.spot)) {
      <p class="alarm" role="img" aria-label="A blow is coming to the {side.name}">
        <Icon name={icons.triangle_alert}/>
        <b>{aim.spot.label}</b>
      </p>
    }
  </div>
}
