// The picture that fills the window.
import ./art/buffalo { Figure }
import ./art/face { Expression }
import ./art/savanna { Backdrop, Foreground }
import ./art/svg { pair }
import ./play
import ./rules/game { day_length }

pub view Scene() {
  // The light changes in steps too small to see, so that most frames leave the colors alone.
  live day = F64(play.game.elapsed * 400 / day_length) / 400.0

  <svg
    class="scene"
    viewBox="{pair(play.frame.corner)} {pair(play.frame.size)}"
    role="img"
    aria-label="An oxpecker on a buffalo"
  >
    <Backdrop day={@day} walked={play.game.walked}/>
    <Figure pose={play.game.pose} expression={Expression {}}>
      view marks(part) {}
    </Figure>
    <Foreground day={@day} walked={play.game.walked}/>
  </svg>
}
