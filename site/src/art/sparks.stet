// Brief flourishes that mark what has just happened. Their style sheet animates them.
import ../rules/anatomy { center_of }
import ../rules/game { Event, Game }
import ../rules/vector { Vector }
import ./svg { pair, translate }

// In milliseconds.
const spark_life = 900
const wake_length = 22

type Kind = points(earned: Int, is_snatched: Bool) | blow | dust | crack(earned: Int)
data Spark { key id: Int, kind: Kind, position: Vector, born: Int }

// `wake` is the line that a launched bird leaves behind it.
pub type Sparks { sparks: List<Spark> = [], wake: List<Vector> = [], next_id: Int = 0 }

pub fn Sparks.new() -> Sparks { Sparks {} }

pub fn Sparks.mark(edit self, event: Event, game: Game) {
  (kind, position) = match event {
    :collected(index) => {
      tick = game.ticks.all[index]
      (Kind.points(tick.earned(), tick.fate == :snatched), game.pose.place(tick.patch))
    }
    :struck(aim) => (Kind.blow, game.pose.place(center_of(aim.spot)))
    :cracked(spot, earned) => (Kind.crack(earned), game.pose.place(center_of(spot)))
    :bird(:fell) => (Kind.dust, game.bird_position())
    else => return
  }

  @sparks.push(Spark { id: @next_id, kind, position, born: game.elapsed })
  @next_id += 1
}

pub fn Sparks.follow(edit self, game: Game) {
  @sparks.retain(spark => game.elapsed - spark.born < spark_life)
  is_launched = game.bird.is_launched()
  if is_launched { @wake.push(game.bird_position()) }
  if @wake.size > (if is_launched { wake_length } else { 0 }) { _ = @wake.remove(0) }
}

pub view Flourishes(sparks: Sparks) {
  if sparks.wake.size > 1 {
    <path class="wake" transform="translate(0 -16)" d="M{sparks.wake.map(pair).join(" ")}"/>
  }
  for spark in sparks.sparks {
    <g transform={translate(spark.position)}>
      match spark.kind {
        :points(earned, is_snatched) => {
          <circle class="pop" r="26"/>
          <text class="points" class.snatched={is_snatched} y="-46">"+{earned}"</text>
        }
        :blow => <path
          class="blow"
          d="M0 -85 L17 -36 L66 -58 L42 -12 L92 8 L40 22 L58 70 L12 42 L-10 90 L-22 40 L-72 56 L-42 12 L-90 -16 L-38 -22 L-52 -70 L-14 -40Z"
        />
        :dust => for i in -2..=2 {
          <circle class="dust" cx={i * 24} cy={i * i * 4 - 24} r={26 - i * i * 3}/>
        }
        :crack(earned) => {
          <Flakes/>
          if earned > 0 { <text class="points cracked" y="-46">"+{earned}"</text> }
        }
      }
    </g>
  }
}

// Each flake flies outward, and they all fall together.
view Flakes() {
  <g class="flakes">
    for i in 0..18 {
      <g transform="rotate({i * 137}) scale({0.6 + 0.15 * F64(i % 5)})">
        <path class="flake" d="M-13 -6 L-2 -13 L12 -7 L10 8 L-7 12Z"/>
      </g>
    }
  </g>
}
