// The ticks on the hide, and the points that have been earned by collecting them.
import ./anatomy { Patch }
import ./moves { Spot }

// `tugging` is the milliseconds that it takes to pull one out.
pub table Kind | points: Int | tugging: Int {
  small        | 10          | 260
  fat          | 30          | 1300
}

// A tick is pecked by a bird that stands beside it, and snatched by one that's been launched.
pub type Fate = biting | pecked | snatched

pub data Tick { patch: Patch, kind: Kind, fate: Fate = :biting }

pub fn Tick.is_biting(self) -> Bool { @fate == :biting }

pub fn Tick.earned(self) -> Int {
  match @fate {
    :biting => 0
    :pecked => @kind.points
    :snatched => 2 * @kind.points
  }
}

// No tick comes, goes or moves, and one that has been collected is never touched again.
pub spec fn collected_once(was: [Tick], now: [Tick]) -> Bool {
  now.size == was.size and every i in 0..was.size {
    identical(now[i].patch, was[i].patch)
      and now[i].kind == was[i].kind
      and (was[i].is_biting() or now[i].fate == was[i].fate)
  }
}

pub type Ticks { pub readonly all: List<Tick>, pub readonly points: Int }
  // Each tick counts toward the points once, if it's been collected, and otherwise not at all.
  claim @points == @all.sum(tick => tick.earned())

pub fn Ticks.new(take all: List<Tick>) -> Ticks {
  Ticks { points: all.sum(tick => tick.earned()), all }
}

// Returns false, and changes nothing, if that tick has already been collected.
pub fn Ticks.collect(edit self, index: Size, fate: Fate) -> Bool {
  require index < @all.size and fate != :biting
  claim result == old @all[index].is_biting()
  claim if result { @all[index].fate == fate } else { identical(self, old self) }
  claim every i in 0..@all.size { i == index or identical(@all[i], old @all[i]) }
  claim collected_once(old @all, @all)

  if not @all[index].is_biting() { return false }
  @all[index].fate = fate
  @points += @all[index].earned()
  true
}

pub data Tally { collected: Size, total: Size }

pub fn Tally.is_clean(self) -> Bool { @collected == @total }

pub fn Ticks.tally(self) -> Tally { tally_of(@all) }

pub fn Ticks.tally_on(self, spot: Spot) -> Tally {
  tally_of(@all.filter(tick => tick.patch.spot() == spot))
}

fn tally_of(ticks: [Tick]) -> Tally {
  Tally { collected: ticks.count(tick => not tick.is_biting()), total: ticks.size }
}
