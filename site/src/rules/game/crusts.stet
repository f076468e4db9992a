// A slice's third stage: wet mud sets into crust. Blows crack that, or wet it again, by
// `Mud.take_blow`.
part of game

// A tug is lost as its tick is buried, even if a blow frees that again in the same instant.
fn Game.set_mud(edit self, ms: Slice) {
  claim every spot: Spot {
    @mud.coat(spot) == coat_at(@elapsed + ms, old @mud, spot)
      and @mud.has_cracked(spot) == old @mud.has_cracked(spot)
  }

  claim @mud.sets_at == old @mud.sets_at
  claim @tug
    == if old @tug is some(tug) and @mud.buries(@ticks.all[tug.tick]) { none } else { old @tug }
  claim identical(self, Game { ..old self, mud: @mud, tug: @tug })

  @mud.set_if_due(@elapsed + ms)
  if @tug is some(tug) and @mud.buries(@ticks.all[tug.tick]) { @tug = none }
}
