// The bird in the air. Speeds are in the picture's units a second.
import ./moves { Move }
import ./vector { Vector, at, mix }

pub const most_flaps = 3
pub type Flaps = Int where 0 <= it <= most_flaps

const gravity = 1150.0
const hop_speed = 400.0
const flutter_speed = 280.0
const swoop_speed = 300.0

// A launched bird rises to this height, and no bird goes beyond these edges.
const launch_apex = -770.0
const left_edge = -620.0
const right_edge = 860.0

// `is_launched` is true from when the buffalo throws the bird until it next lands.
pub data Flight {
  position: Vector,
  velocity: Vector,
  flaps: Flaps = most_flaps,
  is_launched: Bool = false,
}

pub fn hop_from(position: Vector, steer: Vector) -> Flight {
  Flight { position, velocity: at(steer.x * flutter_speed, -hop_speed) }
}

// Where each move sends a bird that doesn't steer: a swipe to the head, a toss to the rump, a shrug
// straight up, and a roll to the belly as it comes uppermost.
fn destination(move: Move, from: Vector) -> Vector {
  match move {
    :tail_swipe => at(470, -490)
    :head_toss => at(-240, -475)
    :shrug => at(from.x, -470.0)
    :roll => at(-40, -330)
  }
}

pub fn launch_from(position: Vector, move: Move) -> Flight {
  goal = destination(move, position)
  apex = min(launch_apex, position.y - 120.0)
  rising = (2.0 * (position.y - apex) / gravity).sqrt()
  falling = (2.0 * (goal.y - apex) / gravity).sqrt()
  velocity = at((goal.x - position.x) / (rising + falling), -gravity * rising)
  Flight { position, velocity, is_launched: true }
}

// Returns false if the wings are spent.
pub fn Flight.flap(edit self) -> Bool {
  claim result == (old @flaps > 0)
  claim @flaps == if result { old @flaps - 1 } else { 0 }

  if @flaps == 0 { return false }
  @flaps -= 1
  @velocity.y = min(@velocity.y, -hop_speed)
  true
}

// A bird that steers down as it falls glides past the hide, and doesn't land on it.
pub fn Flight.is_swooping(self, steer: Vector) -> Bool { @velocity.y > 0.0 and steer.y > 0.5 }

pub fn Flight.is_ready_to_land(self, steer: Vector) -> Bool {
  @velocity.y > 120.0 and not @is_swooping(steer)
}

pub fn Flight.advance(edit self, steer: Vector, seconds: F64) {
  claim @flaps == old @flaps and @is_launched == old @is_launched

  if @is_swooping(steer) {
    @velocity = @velocity.toward(at(steer.x * 1.5, 1.0) * swoop_speed, 8.0 * seconds)
  } else {
    @velocity = at(@steered_speed(steer.x, seconds), @velocity.y + gravity * seconds)
  }

  @position += @velocity * seconds
  @position.x = @position.x.clamp(left_edge, right_edge)
}

// A launched bird keeps its speed unless it steers, where a hopping one soon slows.
fn Flight.steered_speed(self, steer: F64, seconds: F64) -> F64 {
  if @is_launched {
    return (@velocity.x + steer * 1100.0 * seconds).clamp(-680.0, 680.0)
  }

  mix(@velocity.x, steer * flutter_speed, 7.0 * seconds)
}
