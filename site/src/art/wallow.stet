// The pool of mud that wells up as the buffalo kneels.
import ../rules/pose { mud_depth }
import ../rules/posture { Posture }
import ../rules/vector { ease }

pub view Wallow(posture: Posture, seconds: F64) {
  live size = ease(0.2, 0.9, posture.kneel)

  if @size > 0.0 {
    <g class="wallow" transform="translate(110 30) scale({@size.to_fixed(3)}) translate(0 -30)">
      <path
        class="mud"
        d="M-690 40 Q-670 -20 -600 {-mud_depth * 0.7} {waves(seconds)} Q670 -20 690 40 Q600 120 0 120 Q-600 120 -690 40Z"
      />
      <path class="gloss" d="M-520 10 h150 M-250 50 h240 M60 -4 h130 M260 44 h200 M-330 -14 h50"/>
      if posture.roll > 0.02 {
        for i in 0..16 { <Drop number={i} seconds={seconds}/> }
      }
    </g>
  }
}

fn waves(seconds: F64) -> Text {
  var path = ""
  for i in 0..12 {
    swell = 13.0 * (seconds * 5.0 + F64(i) * 2.4).sin()
    path += " Q{i * 100 - 550} {(swell - mud_depth - 6.0).to_fixed(1)} {i * 100 - 500} {if i == 11 { -mud_depth * 0.7 } else { -mud_depth }}"
  }

  path
}

// Each drop is thrown up and falls back, over and over, out of step with its neighbors.
view Drop(number: Int, seconds: F64) {
  live age = (seconds * 1.3 + F64(number) * 0.382).floor_mod(1.0)
  live x = F64(number * 70 - 525) * (1.0 + 0.22 * @age)
  live y = -30.0 - F64(380 + number * 7 % 5 * 90) * @age * (1.0 - @age)

  <circle class="mud" cx={@x.to_fixed(1)} cy={@y.to_fixed(1)} r={7 + number * 5 % 4 * 3}/>
}
