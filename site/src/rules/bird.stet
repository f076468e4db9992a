// The oxpecker. While it clings, all that it knows is a patch of skin, and its place in the picture
// is worked out from that. So however the buffalo moves, the bird goes with it.
import ./anatomy { Patch }
import ./flight { Flight, hop_from, launch_from }
import ./laws { holds_only_hide }
import ./moves { Aim }
import ./pose { Pose }
import ./temper { Slice }
import ./vector { Vector, at, ease }

const scramble_speed = 105.0

// These are in milliseconds.
pub const time_lost_by_falling = 3500
const time_to_shed_mud = 3000

// Where a fallen bird flies back to, just above the buffalo.
const return_point = at(-100, -590)

// What the player asks for. `steer` is a direction, and `hop` is true just once for each press.
pub data Controls { steer: Vector? = none, hop: Bool = false, grip: Bool = false }

// A gripping bird can't be steered.
pub fn Controls.is_staying(self) -> Bool { not @hop and (@grip or @steer is none) }

pub data Fall { position: Vector, elapsed: Int = 0 }
pub type Stance = clinging(Patch) | flying(Flight) | fallen(Fall)
pub type Deed = stepped | hopped | flapped | landed | fell

pub type Bird {
  pub readonly stance: Stance = :clinging(Patch { part: :body, point: at(-120, -452) }),
  // In how many milliseconds its muddy wings will be dry. Until then it's slow, and can't flutter.
  wings_dry_in: Int = 0,
}

pub fn Bird.new() -> Bird { Bird {} }

pub fn Bird.is_muddy(self) -> Bool { @wings_dry_in > 0 }

pub fn Bird.is_launched(self) -> Bool { @stance is :flying(flight) and flight.is_launched }

pub fn Bird.patch(self) -> Patch? {
  if @stance is :clinging(patch) { patch } else { none }
}

pub fn Bird.position(self, pose: Pose) -> Vector {
  claim if @stance is :clinging(patch) { identical(result, pose.place(patch)) }

  match @stance {
    :clinging(patch) => pose.place(patch)
    :flying(flight) => flight.position
    :fallen(fall) => fall.position.toward(return_point, fall.way_back())
  }
}

// It lies dazed in the dust, and then flies back. This is how far back it has got, from 0 to 1.
pub fn Fall.way_back(self) -> F64 { ease(0.6, 1.0, F64(@elapsed) / F64(time_lost_by_falling)) }

pub fn Bird.advance(edit self, pose: Pose, controls: Controls, ms: Slice) -> Deed? {
  claim if old @stance is :clinging(_) and controls.is_staying() { identical(@stance, old @stance) }

  claim if @is_launched() { old @is_launched() }
  claim if holds_only_hide(old self) { holds_only_hide(self) }

  // It only gets from one patch to another by a step, and it reports each step.
  claim if old @stance is :clinging(from) and @stance is :clinging(to) {
    identical(from, to) or result == some(Deed.stepped)
  }

  claim if result == some(Deed.stepped) {
    old @stance is :clinging(_) and @stance is :clinging(_) and not controls.is_staying()
  }

  // It leaves the hide just when it's told to hop, and it reports each landing and each fall.
  claim if old @stance is :clinging(_) {
    if controls.hop { @stance is :flying(_) } else { @stance is :clinging(_) }
  }

  claim (result == some(Deed.landed))
    == (old @stance is not :clinging(_) and @stance is :clinging(_))
  claim (result == some(Deed.fell)) == (old @stance is not :fallen(_) and @stance is :fallen(_))

  is_in_mud = @stance is :clinging(patch) and pose.is_in_mud(patch)
  @wings_dry_in = if is_in_mud { time_to_shed_mud } else { max(@wings_dry_in - ms, 0) }

  seconds = F64(ms) / 1000.0
  match @stance {
    :clinging(patch) => @scramble(patch, pose, controls, seconds)
    :flying(flight) => @fly(flight, pose, controls, seconds)
    :fallen(fall) => {
      @stance = if fall.elapsed + ms < time_lost_by_falling {
        :fallen(Fall { ..fall, elapsed: fall.elapsed + ms })
      } else {
        :flying(Flight { position: return_point, velocity: Vector {} })
      }

      none
    }
  }
}

// Takes the buffalo's blow, and returns true if that launches the bird.
pub fn Bird.take_blow(edit self, aim: Aim, pose: Pose, is_gripping: Bool) -> Bool {
  claim result == (not is_gripping and old @stance is :clinging(patch) and aim.shakes(patch.spot()))
  claim if result { @is_launched() } else { identical(self, old self) }
  claim if result and old @stance is :clinging(patch) {
    @stance is :flying(flight) and identical(flight, launch_from(pose.place(patch), aim.move))
  }

  patch = @patch() else return false
  if is_gripping or not aim.shakes(patch.spot()) { return false }
  @stance = :flying(launch_from(pose.place(patch), aim.move))
  true
}

fn Bird.scramble(edit self, patch: Patch, pose: Pose, controls: Controls, seconds: F64) -> Deed? {
  if controls.hop {
    @stance = :flying(hop_from(pose.place(patch), controls.steer else Vector {}))
    return :hopped
  }

  if controls.grip { return none }
  speed = if @is_muddy() { scramble_speed / 2.0 } else { scramble_speed }
  @stance = :clinging(try foothold(pose, patch, try controls.steer * (speed * seconds)))
  :stepped
}

// The skin that a step lands on. At the hide's edge, the step turns aside to follow that, so a bird
// never walks off.
fn foothold(pose: Pose, from: Patch, step: Vector) -> Patch? {
  start = pose.place(from)
  for turn in [0.0, 0.4, -0.4, 0.8, -0.8, 1.15, -1.15, 1.45, -1.45] {
    if pose.patch_at(start + step.turned(turn)) is some(patch) { return patch }
  }

  none
}

fn Bird.fly(edit self, take flight: Flight, pose: Pose, controls: Controls, seconds: F64) -> Deed? {
  steer = controls.steer else Vector {}
  has_flapped = controls.hop and not @is_muddy() and flight.flap()
  flight.advance(steer, seconds)

  wants_to_land = controls.grip or flight.is_ready_to_land(steer)
  if wants_to_land and pose.patch_at(flight.position) is some(patch) {
    @stance = :clinging(patch)
    return :landed
  }

  if flight.position.y >= 0.0 and flight.velocity.y > 0.0 {
    @stance = :fallen(Fall { position: at(flight.position.x, 0.0) })
    return :fell
  }

  @stance = :flying(flight)
  if has_flapped { :flapped } else { none }
}
