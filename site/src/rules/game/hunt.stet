// A slice's second stage: the bird snatches, tugs or raps.
part of game

const beak_reach = 34.0
const snatch_reach = 46.0

// In each slice the beak does at most one of these, to one tick.
type Chore = snatch(tick: Size) | tug(tick: Size) | rap(tick: Size)

fn Game.hunt(edit self, controls: Controls, ms: Slice, edit events: List<Event>) {
  claim collected_once(old @ticks.all, @ticks.all) and only_itches_differ(old @temper, @temper)
  claim snatches_fairly(old self, self, @bird)
  claim tugs_fairly(old self, self, @bird, controls.grip, ms)
  claim every i, tick in @ticks.all {
    if is_tugged(old self, @bird, controls.grip, i) and tick.is_biting() { @tug is not none }
  }

  claim raps_fairly(old self, self, @bird, controls, ms)
  claim if @rap is not none { identical(@ticks, old @ticks) }
  claim every spot: Spot {
    @temper.itch(spot)
      == old @temper.itch(spot)
        + spot.ticklishness * tickle_of_beak(old self, @bird, controls, spot, ms)
  }

  claim identical(self, Game { ..old self, temper: @temper, ticks: @ticks, tug: @tug, rap: @rap })

  chore = @choose_chore(controls)

  // A tug or a rap only counts while it's unbroken, so a slice without it ends its count.
  if chore is not some(:tug(_)) { @tug = none }
  if chore is not some(:rap(_)) { @rap = none }

  match chore {
    some(:snatch(tick)) => @collect(tick, :snatched, edit events)
    some(:tug(tick)) => @tug_at(tick, ms, edit events)
    some(:rap(tick)) => @rap_at(tick, ms, edit events)
    none => {}
  }
}

// A launched bird snatches the ticks that it passes. A clinging one tugs at the nearest, unless
// it's busy gripping. Both pass over the ticks that are buried. With nothing to tug, a bird that's
// left alone raps at the nearest of those.
fn Game.choose_chore(self, controls: Controls) -> Chore? {
  if @bird.is_launched() { return :snatch(try @nearest_tick(snatch_reach, :open)) }
  if controls.grip or @bird.patch() is none { return none }
  if @nearest_tick(beak_reach, :open) is some(tick) { return :tug(tick) }
  if controls.is_staying() { :rap(try @nearest_tick(beak_reach, :buried)) } else { none }
}

fn Game.tug_at(edit self, tick: Size, ms: Slice, edit events: List<Event>) {
  so_far = if @tug is some(tug) and tug.tick == tick { tug.elapsed } else { 0 }
  @temper.tickle(@ticks.all[tick].patch.spot(), ms)
  if so_far + ms < @ticks.all[tick].kind.tugging {
    @tug = Tug { tick, elapsed: so_far + ms }
  } else {
    @tug = none
    @collect(tick, :pecked, edit events)
  }
}

fn Game.collect(edit self, tick: Size, fate: Fate, edit events: List<Event>) {
  if @ticks.collect(tick, fate) { events.push(:collected(tick)) }
}

fn Game.nearest_tick(self, reach: F64, cover: Cover) -> Size? {
  claim if result is some(i) {
    is_nearest(reach, self, @bird, i, cover)
  } else {
    every tick in @ticks.all { not is_within(reach, self, @bird, tick, cover) }
  }

  bird = @bird_position()
  var nearest: Size? = none, shortest = reach
  for i, tick in @ticks.all {
    invariant if nearest is some(best) {
      best < i
        and is_within(reach, self, @bird, @ticks.all[best], cover)
        and identical(shortest, @distance_to(@ticks.all[best]))
    } else {
      identical(shortest, reach)
    }

    invariant every j in 0..i {
      if is_within(reach, self, @bird, @ticks.all[j], cover) {
        nearest is some(best)
          and if j < best {
            shortest < @distance_to(@ticks.all[j])
          } else {
            shortest <= @distance_to(@ticks.all[j])
          }
      }
    }

    if not tick.is_biting() { continue }
    distance = @pose.place(tick.patch).distance_to(bird)
    if distance < shortest and @mud.buries(tick) == (cover == :buried) {
      nearest = i
      shortest = distance
    }
  }

  nearest
}

spec fn Game.distance_to(self, tick: Tick) -> F64 { distance_to_tick(self, @bird, tick) }
