// The mud on the hide, and the points that have been earned by cracking it. Times are in
// milliseconds of play.
import ./moves { Aim, Spot }
import ./ticks { Tick }

pub const points_for_a_crack = 50

const setting_time = 20_000

// The spots that may begin the day crusted, and those that a roll wets. No other is ever muddy.
pub const dawn_spots: List<Spot> = [:rump, :haunch, :flank, :ribs, :withers, :shoulder]
pub const wallowed_spots: List<Spot> = [:back, :belly, :hind_legs, :forelegs]

pub type Coat = bare | wet | crusted

// A tick is buried while its spot is crusted.
pub type Cover = open | buried

pub type Mud {
  coats: List<Coat> where it.size == Spot.all.size,
  // Whether each spot has been cracked today.
  cracked: List<Bool> where it.size == Spot.all.size,
  // When any mud that's wet will set.
  pub readonly sets_at: Int = 0,
}

pub fn Mud.new(crusts: [Spot]) -> Mud {
  claim every spot: Spot {
    result.coat(spot) == (if crusts.has(spot) { :crusted } else { :bare })
      and not result.has_cracked(spot)
  }

  Mud {
    coats: Spot.all.map(spot => if crusts.has(spot) { Coat.crusted } else { Coat.bare }),
    cracked: List.filled(Spot.all.size, false),
  }
}

pub fn Mud.coat(self, spot: Spot) -> Coat { @coats[Int(spot)] }

pub fn Mud.buries(self, tick: Tick) -> Bool { @coat(tick.patch.spot()) == :crusted }

pub fn Mud.has_cracked(self, spot: Spot) -> Bool { @cracked[Int(spot)] }

pub fn Mud.points(self) -> Int {
  points_for_a_crack * Spot.all.count(spot => @has_cracked(spot))
}

pub fn Mud.set_if_due(edit self, now: Int) {
  if now < @sets_at { return }
  for edit coat in @coats {
    if coat == :wet { coat = :crusted }
  }
}

// Takes the buffalo's blow. If that cracks a crust, it returns the points earned, which may be 0.
pub fn Mud.take_blow(edit self, aim: Aim, now: Int) -> Int? {
  if aim.move == :roll {
    for spot in wallowed_spots { @coats[Int(spot)] = :wet }
    @sets_at = now + setting_time
    return none
  }

  if @coat(aim.spot) != :crusted { return none }
  earned = if @has_cracked(aim.spot) { 0 } else { points_for_a_crack }
  @coats[Int(aim.spot)] = :bare
  @cracked[Int(aim.spot)] = true
  earned
}
