// A slice's first stage: the bird moves, and its feet tickle.
part of game

const footprint_gap = 17.0

// A landing tickles as much as this many milliseconds of scrambling.
const landing_tickle = 320

fn Game.move_bird(edit self, controls: Controls, ms: Slice, edit events: List<Event>) {
  spec turn = turn_of(old self, controls, ms)

  claim identical(@bird, turn.bird) and only_itches_differ(old @temper, @temper)
  claim if holds_only_hide(old @bird) { holds_only_hide(@bird) }
  claim every spot: Spot {
    @temper.itch(spot)
      == old @temper.itch(spot) + spot.ticklishness * tickle_of_feet(turn, spot, ms)
  }

  claim identical(self, Game {
    ..old self,
    bird: @bird,
    temper: @temper,
    footprints: @footprints,
    falls: @falls,
  })

  deed = @bird.advance(@pose, controls, ms) else return
  if deed == :fell { @falls += 1 }
  if deed != :stepped { events.push(:bird(deed)) }

  patch = @bird.patch() else return
  @temper.tickle(patch.spot(), if deed == :landed { landing_tickle } else { ms })
  gap = @footprints.last().map(last => @pose.place(last).distance_to(@pose.place(patch)))
  if (gap else footprint_gap) >= footprint_gap { @footprints.push(patch) }
}
