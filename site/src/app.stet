// A game in which an oxpecker picks the ticks off a buffalo, whose hide is the only ground.
import ./input
import ./scene { Scene }

view Page() {
  <main class="light" on.keydown={input.press_key(event)} on.keyup={input.release_key(event)}>
    <Scene/>
  </main>
}
