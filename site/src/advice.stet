// A line or two on what's happening, and what the player can do about it.
import ./rules/bird { time_lost_by_falling }
import ./rules/game { Game }
import ./rules/moves { Aim, aim_at }

// For this many milliseconds at the start of a day, it explains the controls.
const lesson_length = 9000

pub data Advice { headline: Text, detail: Text, is_warning: Bool = false }

pub fn advice_for(game: Game, is_gripping: Bool, is_staying: Bool) -> Advice? {
  if game.temper.mood.threat() is some(aim) { return warning(game, aim, is_gripping) }
  if is_staying and game.has_lump_in_reach() { return way_to_free(game, is_gripping) }

  if game.bird.stance is :fallen(_) {
    return Advice {
      headline: "In the dust!",
      detail: "Only the hide is ground. That cost {F64(time_lost_by_falling) / 1000.0} seconds.",
    }
  }

  if game.bird.is_launched() {
    return Advice {
      headline: "Launched!",
      detail: "Steer down to swoop. Ticks you pass count double.",
    }
  }

  if game.bird.is_muddy() {
    return Advice {
      headline: "Muddy wings",
      detail: "You're slow, and can't flutter until it dries.",
    }
  }

  if game.tug is some(tug) and game.ticks.all[tug.tick].kind == :fat {
    return Advice { headline: "A fat one", detail: "Stay by it until it comes out." }
  }

  if game.elapsed >= lesson_length { return none }
  Advice {
    headline: "Scramble to a tick",
    detail: "Use the arrow keys, or press and hold where you want to go. Stop by a lump to rap on it.",
  }
}

fn way_to_free(game: Game, is_gripping: Bool) -> Advice {
  if is_gripping {
    return Advice { headline: "Buried in mud", detail: "Let go of Grip to rap on the crust." }
  }

  spot = game.rap?.spot else return Advice {
    headline: "Buried in mud",
    detail: "Stop by the lump to rap on it, once there's no tick to tug.",
  }

  remedy = if aim_at(spot, none).move == :roll { "softens" } else { "cracks" }
  Advice {
    headline: "Rapping on the {spot.label}",
    detail: "Keep at it until the buffalo {remedy} the crust.",
  }
}

fn warning(game: Game, aim: Aim, is_gripping: Bool) -> Advice {
  is_in_the_way = game.bird.patch() is some(patch) and aim.shakes(patch.spot())
  detail = if not is_in_the_way {
    "You're clear. Get onto the marked spot to be launched."
  } else if is_gripping {
    "Keep gripping, and you'll ride it out."
  } else {
    "Stay to be launched, or grip to hang on."
  }

  Advice { headline: "{aim.move.label} for the {aim.spot.label}!", detail, is_warning: true }
}
