// The keys, the pointer and the two buttons on the screen, and the Controls that they add up to.
import ./rules/bird { Controls }
import ./rules/game { Game }
import ./rules/pointer { Pointer }
import ./rules/vector { Vector, at }
import ./viewport

type Command = left | right | up | down | hop | grip

// Keys go by where they are on the keyboard, so that WASD is the same shape in any layout.
table command_for(code: Str) -> Command? {
  "ArrowLeft" or "KeyA"                 => :left
  "ArrowRight" or "KeyD"                => :right
  "ArrowUp" or "KeyW"                   => :up
  "ArrowDown" or "KeyS"                 => :down
  "Space"                               => :hop
  "ShiftLeft" or "ShiftRight" or "KeyC" => :grip
  else                                  => none
}

// The keys that are acting on the bird. A pause, or any other change of screen, lets go of them.
var keys_until_pause = Set<Text>()

// The keys for Grip that are down, on any screen. They do nothing from here, but are copied to
// `keys_until_pause` as play resumes. So one that's gripping is in both.
var grip_keys_across_pauses = Set<Text>()

var wants_to_hop = false

// Several fingers can be down at once. Of those on the picture, the newest is last, and steers.
var pointers = List<Pointer>()
var ids_on_grip_button = Set<Int>()

pub live newest_pointer = @pointers.last()
pub live is_gripping = @ids_on_grip_button.size > 0 or is_held(:grip)

fn is_held(command: Command) -> Bool { @keys_until_pause.any(code => command_for(code) == command) }

pub fn press_key(event: KeyEvent, is_playing: Bool) {
  if event.ctrl or event.meta or event.alt { return }
  command = command_for(event.code) else return
  if command == :grip { @grip_keys_across_pauses.add(event.code) }
  if not is_playing { return }
  event.prevent_default()
  @keys_until_pause.add(event.code)
  if command == :hop and not event.repeat { hop() }
}

pub fn release_key(event: KeyEvent) {
  // Otherwise, letting go of Space would press whichever button has the focus.
  if @keys_until_pause.has(event.code) { event.prevent_default() }
  _ = @keys_until_pause.swap_remove(event.code)
  _ = @grip_keys_across_pauses.swap_remove(event.code)
}

// A browser presses a button again for each repeat of Enter, and closes a dialog for one of Escape.
pub fn cancel_repeat(event: KeyEvent) {
  if event.repeat and event.key is "Enter" | "Escape" { event.prevent_default() }
}

// Play is shrunk by as much as the page is zoomed in, so this undoes that.
pub fn pixel_of(event: PointerEvent) -> Vector { at(event.x, event.y) * viewport.view.zoom }

pub fn press_pointer(event: PointerEvent, point: Vector, game: Game) {
  if event.button != 0 { return }
  release_pointer(event)
  @pointers.push(Pointer(event.id, pixel_of(event), point, game))
}

pub fn move_pointer(event: PointerEvent, point: Vector, game: Game) {
  i = @pointers.find_where(pointer => pointer.id == event.id) else return
  @pointers[i].move_to(pixel_of(event), point, game)
}

pub fn release_pointer(event: PointerEvent) { @pointers.retain(pointer => pointer.id != event.id) }

pub fn hop() { @wants_to_hop = true }

pub fn press_grip_button(event: PointerEvent) { @ids_on_grip_button.add(event.id) }

pub fn release_grip_button(event: PointerEvent) { _ = @ids_on_grip_button.swap_remove(event.id) }

// Each change of screen calls this, so that a press that was meant for one doesn't act on the next.
pub fn release_all() {
  @keys_until_pause = Set<Text>()
  @pointers = []
  @ids_on_grip_button = Set<Int>()
  @wants_to_hop = false
}

// Play calls this as it resumes, since a key that's already down may send no further event.
pub fn take_up_grip_keys() { @keys_until_pause = @grip_keys_across_pauses }

// A key that's let go in another window is never reported, so leaving this one calls this.
pub fn forget_grip_keys() { @grip_keys_across_pauses = Set<Text>() }

// Uses up any press of Hop. `by_pointer` is the way that the newest pointer steers, if any.
pub fn take_controls(by_pointer: Vector?) -> Controls {
  controls = Controls { steer: steering(by_pointer), hop: @wants_to_hop, grip: @is_gripping }
  @wants_to_hop = false
  controls
}

fn steering(by_pointer: Vector?) -> Vector? {
  keys = at(axis(:left, :right), axis(:up, :down))
  if keys.length() > 0.0 { keys.limited_to(1.0) } else { by_pointer }
}

fn axis(backward: Command, forward: Command) -> F64 {
  (if is_held(forward) { 1.0 } else { 0.0 }) - (if is_held(backward) { 1.0 } else { 0.0 })
}
