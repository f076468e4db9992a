// The map of the hide: how clean each spot is, which are crusted, where the bird walked, and what
// it missed.
import ../rules/anatomy { Part, Patch, center_of, horn }
import ../rules/moves { Spot }
import ../rules/mud { Mud }
import ../rules/pose { Pose, standing }
import ../rules/ticks { Tally, Ticks }
import ../rules/vector { Vector, at }
import ./svg { matrix, pair, path_of, translate }

pub table Shade | label: Str {
  clean         | "Clean"
  partly        | "Partly picked"
  untouched     | "None picked"
}

fn shade_of(tally: Tally) -> Shade {
  if tally.is_clean() { :clean } else if tally.collected > 0 { :partly } else { :untouched }
}

expect shade_of(Tally { collected: 0, total: 2 }) == :untouched
expect shade_of(Tally { collected: 1, total: 2 }) == :partly
expect shade_of(Tally { collected: 2, total: 2 }) == :clean

pub view Chart(ticks: Ticks, mud: Mud, footprints: [Patch]) {
  live pose = standing()

  <svg class="chart" viewBox="-535 -615 1300 660" role="img" aria-label={summary(ticks, mud)}>
    <pattern id="cracks" patternUnits="userSpaceOnUse" width="80" height="80"><Cracks/></pattern>
    for part in Part.all {
      <g transform={matrix(@pose.transform(part))}>
        <path class="edge" d={path_of(part.outline())}/>
        for region in part.regions() {
          <path
            class="region {shade_of(ticks.tally_on(region.spot)).name} of-{region.spot.name}"
            d={path_of(region.outline)}
          />
        }
        for region in part.regions() {
          if mud.coat(region.spot) == :crusted {
            <path class="crust crust-{region.spot.name}" d={path_of(region.outline)}/>
          }
        }
        if part == :head { <Features/> }
      </g>
    }
    <path class="footprints" d={footprints.map(patch => "M{pair(@pose.place(patch))}h0").join("")}/>
    for spot in Spot.all {
      <Label spot={spot} tally={ticks.tally_on(spot)} center={@pose.place(center_of(spot))}/>
    }
    <TickMarks ticks={ticks} pose={@pose}/>
  </svg>
}

// The same news, for someone who can't see the map.
fn summary(ticks: Ticks, mud: Mud) -> Text {
  missed = Spot.all.filter(spot => not ticks.tally_on(spot).is_clean())
  crusted = Spot.all.filter(spot => mud.coat(spot) == :crusted)
  news = if missed.is_empty() {
    "Every spot is clean."
  } else {
    "Ticks are left on the {listed(missed)}."
  }

  if crusted.is_empty() { return "Map of the hide. {news}" }
  "Map of the hide. {news} Mud is crusted on the {listed(crusted)}."
}

fn listed(spots: [Spot]) -> Text { spots.map(spot => Text(spot.label)).join(", ") }

// A square of 80 units that tiles. It's only lines, so that a spot's shade shows through.
pub view Cracks() {
  <path
    class="cracks"
    d="M0 22 L16 16 L36 27 L58 14 L80 22 M0 60 L20 66 L42 54 L62 64 L80 60 M16 16 L22 0 M58 14 L56 0 M36 27 L42 54 M20 66 L22 80 M62 64 L56 80 M8 19 L4 42 L10 63"
  />
}

view Features() {
  for side in [-1, 1] {
    <g transform="scale({side} 1)">
      <path class="horn" d={path_of(horn)}/>
      <path class="feature" d="M38 -16 q14 14 28 0 M18 122 q10 -10 20 -4"/>
    </g>
  }
}

view TickMarks(ticks: Ticks, pose: Pose) {
  for i, tick in ticks.all key i {
    <g class="mark {tick.fate.name}" transform={translate(pose.place(tick.patch))}>
      if tick.is_biting() { <Missed/> } else { <Picked/> }
    </g>
  }
}

// The halo keeps it apart from a crust's cracks.
pub view Picked() {
  <path class="halo" d="M-8 0 l6 7 l11 -15"/>
  <path class="picked" d="M-8 0 l6 7 l11 -15"/>
}

pub view Missed() {
  <g class="missed">
    <path d="M-12 -9 L12 9 M-14 0 H14 M-12 9 L12 -9"/>
    <ellipse rx="8" ry="10"/>
  </g>
}

view Label(spot: Spot, tally: Tally, center: Vector) {
  live position = callout(spot)

  // The line meets the middle of the label's top or bottom, whichever is nearer to the spot.
  live end = @position + at(0.0, if center.y < @position.y { -30.0 } else { 30.0 })

  <g class="leader leader-{spot.name}">
    <path d="M{pair(center)} {pair(@end)}"/>
    <circle r="6" transform={translate(center)}/>
  </g>
  <g class="label label-{spot.name}" transform={translate(@position)}>
    <text class="name" y="-5">{spot.label}</text>
    <text class="count" y="22">{count_of(tally)}</text>
    <text class="letter" y="16">{letter_of(spot)}</text>
  </g>
}

// Where the map is too small for its names, it shows letters, and this says what they stand for.
pub view SpotList(ticks: Ticks) {
  <ul class="spots" aria-label="Ticks picked on each spot">
    for spot in Spot.all {
      tally = ticks.tally_on(spot)
      <li>
        <b class={shade_of(tally).name}>{letter_of(spot)}</b>
        <span class="name">{spot.label}</span>
        <span class="count">{count_of(tally)}</span>
      </li>
    }
  </ul>
}

fn count_of(tally: Tally) -> Text { "{tally.collected}/{tally.total}" }

fn letter_of(spot: Spot) -> Text { "{Char(u8('A' + Int(spot)))}" }

// The middle of each spot's label. A tick can bite almost anywhere, so they're all off the hide.
table callout(spot: Spot) -> Vector {
  :tail      => at(-470, -490)
  :rump      => at(-290, -545)
  :haunch    => at(-435, -75)
  :flank     => at(-165, -75)
  :back      => at(-60, -530)
  :ribs      => at(60, -75)
  :withers   => at(110, -585)
  :shoulder  => at(378, -115)
  :neck      => at(495, -125)
  :face      => at(600, -165)
  :near_ear  => at(385, -585)
  :far_ear   => at(700, -218)
  :belly     => at(-55, -75)
  :hind_legs => at(-385, 10)
  :forelegs  => at(350, -10)
}
