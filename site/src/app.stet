// A game in which an oxpecker picks the ticks off a buffalo, whose hide is the only ground.
import icons { Icon }
import widgets/shortcuts
import widgets/tooltips
import ./hud { Hud }
import ./input
import ./pause { PauseMenu }
import ./play
import ./scene { Scene }
import ./sound
import ./sunset { Sunset }
import ./title { Title }

type Shortcut = pause | mute

const commands = [
  shortcuts.Command { id: Shortcut.pause, label: "Pause", keys: "p" },
  shortcuts.Command { id: Shortcut.pause, label: "Pause", keys: "escape" },
  shortcuts.Command { id: Shortcut.mute, label: "Mute", keys: "m" },
]

var listener = shortcuts.Listener()

fn press_key(event: KeyEvent) {
  input.cancel_repeat(event)

  // Shift is a key for Grip, so it doesn't turn a shortcut into a different one.
  match @listener.press(KeyEvent { ..event, shift: false }, commands) {
    some(_) if event.repeat => {}
    some(:pause) => if play.phase == :paused { play.resume() } else { play.pause() }
    some(:mute) => sound.toggle()
    none => input.press_key(event, play.phase == :playing)
  }
}

view Page() {
  <main class="light" on.keydown={press_key(event)} on.keyup={input.release_key(event)}>
    <Scene/>
    match play.phase {
      :title => <Title/>
      :playing | :paused => <Hud/>
      :dusk(_) => {}
      :sunset => <Sunset game={play.game}/>
    }
    <Tools/>
    if play.phase == :paused { <PauseMenu on.key={press_key(value)}/> }
    <tooltips.Tooltips/>
  </main>
}

view Tools() {
  <div class="tools">
    <button
      class="icon"
      aria-label="Mute"
      aria-pressed={sound.is_muted}
      data-tip="Mute"
      data-tip-keys="M"
      on.click={sound.toggle()}
    >
      <Icon name={if sound.is_muted { icons.volume_x } else { icons.volume_2 }}/>
    </button>
    if play.phase is :playing | :paused {
      <button
        class="icon"
        aria-label="Pause"
        data-tip="Pause and help"
        data-tip-keys="P"
        on.click={play.pause()}
      >
        <Icon name={icons.pause}/>
      </button>
    }
  </div>
}
