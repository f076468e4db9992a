// A slice's last stage: the buffalo moves, and a blow may land.
part of game

fn Game.move_buffalo(edit self, controls: Controls, ms: Slice, edit events: List<Event>) {
  proved require every spot: Spot { coat_at(@elapsed + ms, @mud, spot) == @mud.coat(spot) }
  claim muddies_fairly(old self, self)
  claim follows(old @temper, @temper, ms) and answers(old @temper, @temper, ms, long_rapped(self))
  claim aims_well(old @temper, @temper) and relieves(old @temper, @temper)
  claim throws_fairly(old self, self, old @bird, controls.grip)
  claim @elapsed == old @elapsed + ms and identical(@pose.posture, posture_of(@temper))
  claim identical(@ticks, old @ticks) and @tug == old @tug and @rap == old @rap
  claim @launches >= old @launches
  claim if @bird.is_launched() and not old @bird.is_launched() { @launches > old @launches }

  was_calm = @temper.mood == :calm
  rapped = if @rap is some(rap) and rap.elapsed >= unbearable_rap { some(rap.spot) } else { none }
  blow = @temper.advance(ms, rapped: rapped)
  if was_calm and @temper.mood is :winding_up(aim) { events.push(:wound_up(aim)) }

  // It slows to a stop as it kneels.
  posture = posture_of(@temper)
  @elapsed += ms
  @walked += walking_speed * max(1.0 - 2.0 * posture.kneel, 0.0) * F64(ms) / 1000.0
  @pose = Pose(posture, @walked, F64(@elapsed) / 1000.0)

  aim = blow else return
  events.push(:struck(aim))
  if @mud.take_blow(aim, @elapsed) is some(earned) { events.push(:cracked(aim.spot, earned)) }
  if @bird.take_blow(aim, @pose, controls.grip) {
    @launches += 1
    events.push(:launched)
  }
}
