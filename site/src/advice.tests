import ./rules/anatomy { Part, Patch }
import ./rules/bird { Controls }
import ./rules/moves { Spot }
import ./rules/mud { Mud }
import ./rules/pose { standing }
import ./rules/ticks { Tick, Ticks }
import ./rules/vector { at }

// The advice for a bird that's left alone at dawn, with a fat tick of each of these parts at its
// feet.
fn advice_by(parts: [Part], crust: Spot) -> Text {
  ticks = parts.map(part => Tick {
    patch: Patch { part, point: standing().transform(part).undo(at(-120, -452)) },
    kind: :fat,
  })

  var game = Game(:dozy, Ticks(ticks), Mud([crust]))
  _ = game.advance(Controls {}, 1)
  advice_for(game, false, true)?.detail else panic("there's no advice")
}

test advice_by {
  [:body], :back           => "Keep at it until the buffalo cracks the crust."
  [:hind_shin], :hind_legs => "Keep at it until the buffalo softens the crust."
  [:fore_shin], :forelegs  => "Keep at it until the buffalo softens the crust."
  [:body, :head], :back    => "Stop by the lump to rap on it, once there's no tick to tug."
  [:head], :back           => "Stay by it until it comes out."
}
