// The spots where a buffalo can itch, and the moves that it answers with.

// A ticklish spot counts every tickle twice, whether that's a step, a landing, a tug or a rap.
pub table Spot | label: Str  | ticklishness: Int {
  tail         | "tail"      | 2
  rump         | "rump"      | 1
  haunch       | "haunch"    | 1
  flank        | "flank"     | 1
  back         | "back"      | 1
  ribs         | "ribs"      | 1
  withers      | "withers"   | 1
  shoulder     | "shoulder"  | 1
  neck         | "neck"      | 1
  face         | "face"      | 1
  near_ear     | "near ear"  | 2
  far_ear      | "far ear"   | 2
  belly        | "belly"     | 1
  hind_legs    | "hind legs" | 1
  forelegs     | "forelegs"  | 1
}

// The times are in milliseconds. A heavier move takes longer to wind up.
pub table Move | label: Str   | extra_wind_up: Int | swing: Int | recovery: Int {
  tail_swipe   | "Tail swipe" | 0                  | 160        | 700
  shrug        | "Shrug"      | 0                  | 120        | 700
  head_toss    | "Head toss"  | 100                | 180        | 800
  roll         | "Mud roll"   | 600                | 200        | 4200
}

pub table reaches(move: Move, spot: Spot) -> Bool {
  :tail_swipe | :tail or :rump or :haunch or :flank => true
  :shrug      | :back or :ribs or :withers          => true
  :head_toss  | :shoulder or :neck or :face or :near_ear or :far_ear => true
  :roll       | :belly or :hind_legs or :forelegs   => true
  :roll       | :back                               => true
  _           | _                                   => false
}

// A move, and the spot that it's meant for.
pub data Aim { move: Move, spot: Spot }

// Chooses the lightest move that reaches the spot. If that has just been tried, and a roll would
// reach it too, the buffalo loses its patience and rolls.
pub fn aim_at(spot: Spot, last: Aim?) -> Aim {
  claim result.spot == spot and reaches(result.move, spot)

  lightest = Aim { move: lightest_move(spot), spot }
  if last == lightest and reaches(:roll, spot) { Aim { move: :roll, spot } } else { lightest }
}

fn lightest_move(spot: Spot) -> Move {
  if reaches(:tail_swipe, spot) { return :tail_swipe }
  if reaches(:shrug, spot) { return :shrug }
  if reaches(:head_toss, spot) { return :head_toss }
  :roll
}

// Whether this blow throws a bird that stands on `spot`. Besides its target, a move shakes whatever
// it swings.
pub fn Aim.shakes(self, spot: Spot) -> Bool {
  claim if spot == @spot { result }

  spot == @spot or match @move {
    :tail_swipe => spot == :tail
    :shrug => false
    :head_toss => spot is :face | :near_ear | :far_ear
    :roll => true
  }
}
