// The mud on one part of the hide.
import ../rules/anatomy { Part }
import ../rules/moves { Spot }
import ../rules/mud { Mud }
import ../rules/outline { Outline }
import ./daub { daubs_on }
import ./svg { path_of }

// A daub's paths. Its plates come in three tones.
data Cake { key spot: Spot, splats: Text, tones: List<Text> }

const cakes: List<List<Cake>> = Part.all.map(part => daubs_on(part).map(daub => Cake {
  spot: daub.spot,
  splats: path_of_all(daub.splats),
  tones: daub.plates.chunks(daub.plates.size.ceil_div(5)).map(path_of_all),
}))

fn path_of_all(outlines: [Outline]) -> Text { outlines.map(path_of).join("") }

pub view Caking(part: Part, mud: Mud) {
  for cake in cakes[Int(part)] {
    coat = mud.coat(cake.spot)
    if coat != :bare {
      <g class="cake {coat.name} cake-{cake.spot.name}">
        <path class="splat" d={cake.splats}/>
        <g class="plates">
          for i, tone in cake.tones key i { <path d={tone}/> }
        </g>
      </g>
    }
  }
}
