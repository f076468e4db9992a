// The buffalo's temper: where it itches, and what it's doing about that. Times are in milliseconds.
import ./herd { Buffalo }
import ./moves { Aim, Spot, aim_at, reaches }

// No wind-up is shorter than this, so that a player always has time to react.
pub const fair_warning = 800

// Time passes in slices that are too short for anything to be skipped.
pub const longest_slice = 20
pub type Slice = Int where 1 <= it <= longest_slice

pub type Mood = calm | winding_up(Aim) | striking(Aim) | recovering(Aim)

pub fn Mood.aim(self) -> Aim? {
  match self {
    :calm => none
    :winding_up(aim) | :striking(aim) | :recovering(aim) => aim
  }
}

// The blow that's on its way, if any.
pub fn Mood.threat(self) -> Aim? {
  if self is :recovering(_) { none } else { @aim() }
}

pub type Temper {
  pub readonly buffalo: Buffalo,
  pub readonly mood: Mood = :calm,
  // How long it has been in this mood.
  pub readonly elapsed: Int = 0,
  itches: List<Int> where it.size == Spot.all.size,
  last_aim: Aim? = none,
}
  claim if @mood.aim() is some(aim) { reaches(aim.move, aim.spot) }
  // No move stalls. Since the clock is honest and the moods come in order, as `follows` says, every
  // wind-up ends in its blow, and the buffalo is then calm again.
  claim match @mood {
    :calm => true
    :winding_up(_) => @elapsed < 2100
    :striking(_) => @elapsed < 200
    :recovering(_) => @elapsed < 4200
  }
  claim every method { @buffalo == old @buffalo }

pub fn Temper.new(buffalo: Buffalo) -> Temper {
  claim result.buffalo == buffalo and result.mood == :calm and result.elapsed == 0
  claim every spot: Spot { result.itch(spot) == 0 }

  Temper { buffalo, itches: List.filled(Spot.all.size, 0) }
}

pub fn Temper.itch(self, spot: Spot) -> Int { @itches[Int(spot)] }

pub fn Temper.tickle(edit self, spot: Spot, amount: Int) {
  require amount > 0
  claim @itch(spot) > old @itch(spot)
  claim @itch(spot) == old @itch(spot) + amount * spot.ticklishness
  claim every other: Spot { other == spot or @itch(other) == old @itch(other) }
  claim @mood == old @mood and @elapsed == old @elapsed

  @itches[Int(spot)] += amount * spot.ticklishness
}

// Of spots that itch equally, this gives the first.
pub fn Temper.itchiest(self) -> Spot {
  claim every spot: Spot { @itch(spot) <= @itch(result) }

  Spot.all.max_by(spot => @itch(spot)) else panic("there are no spots")
}

// The spot that it can't bear any longer, if there is one. It only ever aims at its worst itch, so
// a rapped spot has to catch up with that first.
fn Temper.target(self, rapped: Spot?) -> Spot? {
  worst = @itchiest()
  if rapped is some(spot) and @itch(spot) == @itch(worst) { return spot }
  if @itch(worst) >= @buffalo.patience { worst } else { none }
}

// How long this mood lasts. Calm lasts at least this long, and then until the buffalo is
// provoked, by an itch that it can't bear or by a long rap.
pub fn Temper.duration(self) -> Int {
  match @mood {
    :calm => @buffalo.rest
    :winding_up(aim) => @buffalo.wind_up + aim.move.extra_wind_up
    :striking(aim) => aim.move.swing
    :recovering(aim) => aim.move.recovery
  }
}

// How far through its mood the buffalo is, from 0 to 1.
pub fn Temper.progress(self) -> F64 { min(F64(@elapsed) / F64(@duration()), 1.0) }

// How the mood may change in one slice of time. The moods come in order and keep their aim, the
// clock is honest, and a wind-up isn't cut short.
pub spec fn follows(was: Temper, now: Temper, ms: Int) -> Bool {
  if now.mood == was.mood { return now.elapsed == was.elapsed + ms }
  now.elapsed == 0 and match was.mood {
    :calm => now.mood is :winding_up(_)
    :winding_up(aim) => now.mood == :striking(aim) and was.elapsed + ms >= fair_warning
    :striking(aim) => now.mood == :recovering(aim)
    :recovering(_) => now.mood == :calm
  }
}

// If a wind-up has just begun, no spot itches more than its target, and its move reaches that.
pub spec fn aims_well(was: Temper, now: Temper) -> Bool {
  if was.mood == :calm and now.mood is :winding_up(aim) {
    reaches(aim.move, aim.spot) and every spot: Spot { now.itch(spot) <= now.itch(aim.spot) }
  }
}

// A rested buffalo answers an itch that it can't bear, or a long rap on a spot that itches as much
// as any, and never lashes out without one. It answers such a rap at that very spot.
pub spec fn answers(was: Temper, now: Temper, ms: Int, rapped: Spot?) -> Bool {
  if was.mood == :calm {
    is_provoked = any spot: Spot { now.itch(spot) >= was.buffalo.patience }
    is_goaded = rapped is some(spot) and every other: Spot { now.itch(other) <= now.itch(spot) }
    (now.mood != :calm) == ((is_provoked or is_goaded) and was.elapsed + ms >= was.buffalo.rest)
      and if is_goaded and now.mood is :winding_up(aim) { rapped == aim.spot }
  }
}

// The blow that has just landed, if one has.
pub spec fn blow_between(was: Temper, now: Temper) -> Aim? {
  if was.mood is :striking(aim) and now.mood != was.mood { aim } else { none }
}

// A blow relieves the spot that it was aimed at, and time alone changes no itch.
pub spec fn relieves(was: Temper, now: Temper) -> Bool {
  every spot: Spot {
    now.itch(spot) == if blow_between(was, now)?.spot == spot { 0 } else { was.itch(spot) }
  }
}

pub spec fn only_itches_differ(was: Temper, now: Temper) -> Bool {
  now.buffalo == was.buffalo and now.mood == was.mood and now.elapsed == was.elapsed
}

// Lets time pass, and returns the blow that lands, if one does. `rapped` is a spot that has been
// rapped at for longer than any buffalo can stand.
pub fn Temper.advance(edit self, ms: Slice, rapped: Spot? = none) -> Aim? {
  claim follows(old self, self, ms) and aims_well(old self, self)
  claim answers(old self, self, ms, rapped)
  claim result == blow_between(old self, self) and relieves(old self, self)

  // Each stage of a move ends just when its progress, which the page shows, is complete.
  claim if old @mood != :calm {
    (@mood != old @mood) == (old @elapsed + ms >= old @duration())
  }

  duration = @duration()
  @elapsed += ms
  if @elapsed < duration { return none }

  match @mood {
    :calm => @mood = :winding_up(aim_at(try @target(rapped), @last_aim))
    :winding_up(aim) => @mood = :striking(aim)
    :striking(aim) => {
      @mood = :recovering(aim)
      @elapsed = 0
      @itches[Int(aim.spot)] = 0
      @last_aim = aim
      return aim
    }
    :recovering(_) => @mood = :calm
  }

  @elapsed = 0
  none
}
