// What the claims of `Game.advance` mean. No play depends on this file. It spells out its own
// numbers and conditions, so that a slip in the code isn't also a slip in what judges the code.
import ./anatomy { Patch }
import ./bird { Bird, Controls, Deed }
import ./flight { launch_from }
import ./game { Game }
import ./moves { Aim }
import ./temper { Slice, blow_between }

// In each slice of time the bird moves first. This is where that leaves it, and what it did.
pub data Turn { bird: Bird, deed: Deed? }

pub fn turn_of(game: Game, controls: Controls, ms: Slice) -> Turn {
  var bird = copy game.bird
  deed = bird.advance(game.pose, controls, ms)
  Turn { bird, deed }
}

// A blow shakes the spot that it's aimed at, and the parts that it swings.
pub spec fn is_in_the_way(patch: Patch, aim: Aim) -> Bool {
  patch.spot() == aim.spot or match aim.move {
    :tail_swipe => patch.part is :tail_root | :tail_middle | :tail_tuft
    :shrug => false
    :head_toss => patch.part is :head | :near_ear | :far_ear
    :roll => true
  }
}

// A bird is thrown just when a blow lands, it's clinging in the way, and it doesn't grip. It leaves
// from its own patch, on the course of that move. The buffalo does nothing else to it.
pub spec fn throws_fairly(was: Game, now: Game, turn: Turn, is_gripping: Bool) -> Bool {
  if blow_between(was.temper, now.temper) is some(aim)
    and turn.bird.stance is :clinging(patch)
    and is_in_the_way(patch, aim)
    and not is_gripping {
    now.bird.stance is :flying(flight)
      and identical(flight, launch_from(now.pose.place(patch), aim.move))
      and now.launches == was.launches + 1
  } else {
    identical(now.bird, turn.bird) and now.launches == was.launches
  }
}
