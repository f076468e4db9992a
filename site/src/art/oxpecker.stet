// The bird, drawn with its feet at the origin. Its style sheet animates each activity.
import ../rules/bird { Controls }
import ../rules/game { Game }
import ../rules/vector { Vector }
import ./bearing { Bearing }
import ./svg { translate }

pub type Activity =
  | perching
  | scrambling
  | tugging
  | rapping
  | gripping
  | fluttering
  | soaring
  | dazed

pub fn activity_of(game: Game, controls: Controls) -> Activity {
  match game.bird.stance {
    :clinging(_) if controls.grip => :gripping
    :clinging(_) if game.tug is not none => :tugging
    :clinging(_) if game.rap is not none => :rapping
    :clinging(_) => if controls.steer is none { :perching } else { :scrambling }
    :flying(flight) => if flight.is_launched { :soaring } else { :fluttering }
    :fallen(fall) => if fall.way_back() > 0.0 { :fluttering } else { :dazed }
  }
}

pub view Oxpecker(position: Vector, bearing: Bearing, activity: Activity, is_muddy: Bool) {
  <g class="oxpecker {activity.name}" class.muddy={is_muddy} transform={translate(position)}>
    if activity == :soaring { <circle class="glow" cy="-16" r="52"/> }
    <g transform="rotate({bearing.lean.to_degrees().to_fixed(0)}) scale({bearing.facing} 1)">
      <path class="leg hind" d="M-5 -14 L-7 0 m-5 1 l5 -1 l6 1"/>
      <path class="leg fore" d="M4 -14 L5 0 m-5 1 l5 -1 l7 1"/>
      <Plumage/>
    </g>
    if activity == :dazed { <text class="stars" y="-52">"✦ ✦ ✦"</text> }
  </g>
}

const silhouette = "M-46 -10 L-20 -29 Q-8 -40 6 -40 Q10 -54 22 -52 Q34 -49 31 -36 Q26 -26 20 -22 Q12 -7 -6 -10 Q-14 -12 -20 -16 L-43 -3Z"

view Plumage() {
  <g class="plumage">
    <path class="casing" d={silhouette}/>
    <path class="rim" d={silhouette}/>
    <path class="breast" d="M-20 -17 Q0 -30 23 -27 Q14 -6 -6 -10 Q-14 -12 -20 -17Z"/>
    <path class="bill" d="M29 -47 Q41 -46 46 -38 Q38 -34 28 -35Z"/>
    <circle class="eye-ring" cx="21" cy="-42" r="6"/>
    <circle class="iris" cx="21.5" cy="-42" r="3.6"/>
    <circle class="pupil" cx="22" cy="-42" r="1.8"/>
    <path class="wing" d="M9 -31 Q2 -41 -14 -33 L-33 -17 Q-4 -14 9 -31Z"/>
  </g>
}

// A row of pips over a flying bird, with a bright one for each flap that it has left.
pub view Flaps(position: Vector, left: Int, most: Int) {
  <g transform={translate(position)}>
    for i in 0..most {
      <circle class="flap" class.spent={i >= left} cx={(2 * i + 1 - most) * 8} cy="-74" r="5.5"/>
    }
  </g>
}
