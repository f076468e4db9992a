// A game in which an oxpecker picks the ticks off a buffalo, whose hide is the only ground.
import icons { Icon }
import widgets/shortcuts
import widgets/tooltips
import ./hud { Hud }
import ./input
import ./pause { PauseMenu }
import ./play
import ./rules/vector { at }
import ./scene { Scene }
import ./sound
import ./sunset { Sunset }
import ./title { Title }
import ./viewport { View }

type Shortcut = pause | mute

const commands = [
  shortcuts.Command { id: Shortcut.pause, label: "Pause", keys: "p" },
  shortcuts.Command { id: Shortcut.pause, label: "Pause", keys: "escape" },
  shortcuts.Command { id: Shortcut.mute, label: "Mute", keys: "m" },
]

var listener = shortcuts.Listener()

fn press_key(event: KeyEvent) {
  input.cancel_repeat(event)

  // Shift is a key for Grip, so it doesn't turn a shortcut into a different one.
  match @listener.press(KeyEvent { ..event, shift: false }, commands) {
    some(_) if event.repeat => {}
    some(:pause) => if play.phase == :paused { play.resume() } else { play.pause() }
    some(:mute) => sound.toggle()
    none => input.press_key(event, play.phase == :playing)
  }
}

view Page() {
  live is_in_play = play.phase is :playing | :dusk(_)
  live fit = if @is_in_play { viewport.view } else { View {} }

  <main
    class="light"
    class.in-play={@is_in_play}
    class.zoomed={viewport.is_zoomed}
    style.transform="translate({@fit.corner.x}px, {@fit.corner.y}px) scale({1.0 / @fit.zoom})"
    on.keydown={press_key(event)}
    on.keyup={input.release_key(event)}
  >
    <Scene/>
    match play.phase {
      :title => <Title/>
      :playing | :paused => <Hud/>
      :dusk(_) => {}
      :sunset => <Sunset game={play.game}/>
    }
    <Tools/>
    if play.phase == :paused { <PauseMenu on.key={press_key(value)}/> }
    <tooltips.Tooltips/>
  </main>
}

view Tools() {
  <div class="tools">
    <Tool
      aria-label="Mute"
      aria-pressed={sound.is_muted}
      data-tip="Mute"
      data-tip-keys="M"
      on.press={sound.toggle()}
    >
      <Icon name={if sound.is_muted { icons.volume_x } else { icons.volume_2 }}/>
    </Tool>
    if play.phase is :playing | :paused {
      <Tool aria-label="Pause" data-tip="Pause and help" data-tip-keys="P" on.press={play.pause()}>
        <Icon name={icons.pause}/>
      </Tool>
    }
  </div>
}

// A browser sends no click for a tap while another finger is down. So this acts as any touch ends,
// and prevents that touch's click, which would press it again or land on the menu that it opened.
view Tool(children: view(), on.press, ...button) {
  var was_lifted_here = false

  <button
    class="icon"
    on.pointerdown={@was_lifted_here = false}
    on.pointerup={@was_lifted_here = (event.touch or event.pen) and is_by_button(event)}
    on.touchend.prevent={if @was_lifted_here { on.press() }}
    on.click={on.press()}
    ...
  >
    children()
  </button>
}

// A browser gives a button the taps that only just miss it, so those count too.
fn is_by_button(event: PointerEvent) -> Bool {
  at(event.x, event.y).distance_to(at(event.width, event.height) / 2.0) < event.width
}
