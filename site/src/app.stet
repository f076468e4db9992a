// A game in which an oxpecker picks the ticks off a buffalo, whose hide is the only ground.
import ./scene { Scene }

view Page() {
  <main class="light"><Scene/></main>
}
