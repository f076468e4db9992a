// The buffalo's face and horns, in the head's coordinates.
import ../rules/anatomy { horn }
import ../rules/game { Game }
import ../rules/vector { Vector }
import ./svg { path_of, translate }

// `gaze` is a direction, and `anger` goes from 0 to 1.
pub data Expression { gaze: Vector = Vector {}, anger: F64 = 0.0, is_blissful: Bool = false }

// It watches the bird, scowls as its itch grows, and shuts its eyes to enjoy the mud.
pub fn expression_of(game: Game) -> Expression {
  temper = game.temper
  itch = F64(temper.itch(temper.itchiest())) / F64(temper.buffalo.patience)
  Expression {
    gaze: game.pose.transform(:head).undo(game.bird_position()).limited_to(90.0) / 90.0,
    anger: if temper.mood.threat() is none { 0.7 * min(itch, 1.0) } else { 1.0 },
    is_blissful: game.pose.posture.roll > 0.5 or game.ticks.tally().is_clean(),
  }
}

pub view Face(expression: Expression) {
  <path class="bridge" d="M-24 -50 H24 Q22 40 44 96 H-44 Q-22 40 -24 -50Z"/>
  <path class="wrinkle" d="M-20 62 q20 -9 40 0 M-25 76 q25 -10 50 0"/>
  <path class="muzzle" d="M-56 106 Q-50 86 0 86 Q50 86 56 106 Q60 138 0 140 Q-60 138 -56 106Z"/>
  <path class="shine" d="M-20 95 q20 -5 40 0"/>
  <path
    class="mouth"
    d={if expression.is_blissful { "M-36 142 q36 20 72 0" } else { "M-30 149 q30 -4 60 0" }}
  />
  for side in [-1.0, 1.0] key side.to_fixed(0) {
    <g transform="scale({side} 1)">
      <ellipse
        class="nostril"
        cx="28"
        cy="114"
        rx={12.0 + 5.0 * expression.anger}
        ry={8.0 + 4.0 * expression.anger}
      />
      <Eye expression={expression} side={side}/>
    </g>
  }
}

// The lid comes down at a slant as the buffalo gets angrier.
view Eye(expression: Expression, side: F64) {
  live pupil = Vector { x: expression.gaze.x * side * 7.0, y: expression.gaze.y * 5.0 + 3.0 }
  live slant = (-26.0 * expression.anger + 6.0).to_fixed(0)

  <g transform="translate(53 -10)">
    if expression.is_blissful {
      <path class="shut-eye" d="M-16 -2 q16 18 32 0"/>
    } else {
      <circle class="eye" r="17"/>
      <g transform={translate(@pupil)}>
        <circle class="pupil" r="8.5"/>
        <circle class="eye" cx={2.5 * side} cy="-2.5" r="2.2"/>
      </g>
      <g transform="rotate({@slant})">
        <path class="lid" d="M-19 -5 A19.6 19.6 0 0 1 19 -5Z"/>
        <path class="brow" d="M-21 -5 H21"/>
      </g>
    }
  </g>
}

pub view Horns() {
  <defs>
    <linearGradient id="horn" gradientUnits="userSpaceOnUse" x1="20" y1="-60" x2="250" y2="-190">
      <stop offset="0" stop-color="#d9c7a6"/>
      <stop offset="0.55" stop-color="#b09b7f"/>
      <stop offset="1" stop-color="#40363c"/>
    </linearGradient>
  </defs>
  for side in [-1, 1] {
    <g transform="scale({side} 1)">
      <path class="horn" d={path_of(horn)}/>
      <path
        class="ridges"
        d="M30 -124 q12 32 2 62 M54 -126 q12 30 2 60 M78 -120 q10 28 0 56 M102 -108 q8 22 -2 46 M126 -94 q6 18 -3 36"
      />
    </g>
  }
}
