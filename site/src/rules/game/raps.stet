// Rapping at a buried tick, which is the hunt's last resort, and which provokes a blow.
part of game

// No buffalo can stand this many milliseconds of rapping at one spot.
const unbearable_rap = 1000

// A rap begins with a knock, and has another after each of these many milliseconds.
const knock_gap = 250

// Whether the bird clings within a beak's reach of a buried tick.
pub fn Game.has_lump_in_reach(self) -> Bool {
  @bird.patch() is not none and @nearest_tick(beak_reach, :buried) is not none
}

fn Game.rap_at(edit self, tick: Size, ms: Slice, edit events: List<Event>) {
  spot = @ticks.all[tick].patch.spot()
  so_far = if @rap is some(rap) and rap.spot == spot { rap.elapsed } else { 0 }
  @temper.tickle(spot, ms)
  @rap = Rap { tick, spot, elapsed: so_far + ms }
  if so_far.ceil_div(knock_gap) < (so_far + ms).ceil_div(knock_gap) { events.push(:knocked) }
}
