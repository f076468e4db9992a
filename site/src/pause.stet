// The pause menu, which also says how to play.
import widgets/dialog
import ./play

// A keydown never leaves a dialog, so the menu passes each one on.
pub view PauseMenu(on.key: KeyEvent) {
  <dialog.Dialog aria-label="Paused" on.close={play.resume()} on.keydown={on.key(event)}>
    <h2>"Paused"</h2>
    <dl>
      <dt>"Scramble"</dt>
      <dd>
        "Use the arrow keys or WASD, or hold a finger or the mouse where you want to go. Stop by a tick to peck it."
      </dd>
      <dt>"Hop"</dt>
      <dd>"Press Space, and up to three times more to flutter. Only the hide is ground."</dd>
      <dt>"Grip"</dt>
      <dd>"Hold C or Shift, and nothing can shake you off. In the air, it grabs the hide."</dd>
      <dt>"Ride"</dt>
      <dd>
        "Stand on the marked spot when a blow lands, and you're launched. Steer down to swoop, and snatch ticks for double."
      </dd>
      <dt>"Crust"</dt>
      <dd>
        "Pale, cracked mud buries ticks. Stop by a lump and rap until a swipe, shrug or toss cracks it. Each spot's first crack is worth 50."
      </dd>
      <dt>"Wet mud"</dt>
      <dd>
        "A roll wets the back, belly and legs, even through a crust. Pick their ticks before it sets, 20 seconds later."
      </dd>
    </dl>
    <footer>
      <button on.click={play.show_title(play.buffalo)}>"Choose a buffalo"</button>
      <button on.click={play.start(play.buffalo)}>"Start over"</button>
      <button class="primary" autofocus on.click={play.resume()}>"Keep going"</button>
    </footer>
  </dialog.Dialog>
}
