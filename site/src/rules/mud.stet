// The mud on the hide, and the points that have been earned by cracking it.
import ./moves { Aim, Spot }
import ./ticks { Tick }

pub const points_for_a_crack = 50

pub type Coat = bare | crusted

pub type Mud {
  coats: List<Coat> where it.size == Spot.all.size,
  // Whether each spot has been cracked today.
  cracked: List<Bool> where it.size == Spot.all.size,
}

pub fn Mud.new(crusts: [Spot]) -> Mud {
  Mud {
    coats: Spot.all.map(spot => if crusts.has(spot) { Coat.crusted } else { Coat.bare }),
    cracked: List.filled(Spot.all.size, false),
  }
}

pub fn Mud.coat(self, spot: Spot) -> Coat { @coats[Int(spot)] }

pub fn Mud.buries(self, tick: Tick) -> Bool { @coat(tick.patch.spot()) == :crusted }

pub fn Mud.has_cracked(self, spot: Spot) -> Bool { @cracked[Int(spot)] }

pub fn Mud.points(self) -> Int {
  points_for_a_crack * Spot.all.count(spot => @has_cracked(spot))
}

// Takes the buffalo's blow. If that cracks a crust, it returns the points earned, which may be 0.
pub fn Mud.take_blow(edit self, aim: Aim) -> Int? {
  if aim.move == :roll or @coat(aim.spot) != :crusted { return none }
  earned = if @has_cracked(aim.spot) { 0 } else { points_for_a_crack }
  @coats[Int(aim.spot)] = :bare
  @cracked[Int(aim.spot)] = true
  earned
}
