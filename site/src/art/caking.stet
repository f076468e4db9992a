// The mud on one part of the hide.
import ../rules/anatomy { Part }
import ../rules/moves { Spot }
import ../rules/mud { Mud }
import ../rules/outline { Outline }
import ./daub { daubs_on }
import ./svg { path_of }

// In milliseconds.
const drying_time = 5000

// A daub's paths. Its plates are shared out among a few tones.
data Cake { key spot: Spot, splats: Text, tones: List<Text>, swells: Text, gleams: Text }

const cakes: List<List<Cake>> = Part.all.map(part => daubs_on(part).map(daub => Cake {
  spot: daub.spot,
  splats: path_of_all(daub.splats),
  tones: daub.plates.chunks(daub.plates.size.ceil_div(5)).map(rough_path_of),
  swells: path_of_all(daub.swells),
  gleams: path_of_all(daub.gleams),
}))

fn path_of_all(outlines: [Outline]) -> Text { outlines.map(path_of).join("") }

// Whole units are fine enough for crumbling plates, and make the page smaller.
fn rough_path_of(plates: [Outline]) -> Text {
  plates
    .map(plate => plate.points.map(point => "{point.x.to_fixed(0)} {point.y.to_fixed(0)}"))
    .map(corners => "M{corners.join(" ")}Z")
    .join("")
}

// How far any wet mud has dried, from 0 to 1.
pub fn dryness_of(mud: Mud, now: Int) -> F64 {
  (1.0 - F64(mud.sets_at - now) / F64(drying_time)).clamp(0.0, 1.0).round_to(2)
}

// The plates show through as it dries, but only so far that it still looks unlike a crust.
pub view Caking(part: Part, mud: Mud, dryness: F64) {
  for cake in cakes[Int(part)] {
    coat = mud.coat(cake.spot)
    if coat != :bare {
      <g class="cake {coat.name} cake-{cake.spot.name}">
        <path class="splat" d={cake.splats}/>
        if coat == :wet {
          <g class="gloss" fill-opacity={(1.0 - 0.8 * dryness).to_fixed(2)}>
            <path class="swells" d={cake.swells}/>
            <path class="gleams" d={cake.gleams}/>
          </g>
        }
        if coat == :crusted or dryness > 0.0 {
          <g
            class="plates"
            fill-opacity={if coat == :wet { (0.55 * dryness).to_fixed(2) } else { "1" }}
          >
            for i, tone in cake.tones key i { <path d={tone}/> }
          </g>
        }
      </g>
    }
  }
}
