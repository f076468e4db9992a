// The buffalo's temper, as it shows on one part of the hide.
import ../rules/anatomy { Part, Region, center_of }
import ../rules/moves { Aim, Spot }
import ../rules/temper { Temper }
import ../rules/vector { Vector }
import ./svg { path_of, translate }

pub view Paints() {
  <radialGradient id="itch">
    <stop offset="0" stop-color="#ff4d3a"/>
    <stop offset="0.55" stop-color="#ff4d3a" stop-opacity="0.55"/>
    <stop offset="1" stop-color="#ff4d3a" stop-opacity="0"/>
  </radialGradient>
}

// Each spot glows by how much it itches. Once the buffalo has taken aim, all the skin that its move
// will throw a bird from is marked too.
pub view Irritation(part: Part, itches: [F64], threat: Aim?) {
  live regions = part.regions()

  for region in @regions {
    <SoreSpot part={part} region={region} itch={itches[Int(region.spot)]} threat={threat}/>
  }
}

view SoreSpot(part: Part, region: Region, itch: F64, threat: Aim?) {
  live path = path_of(region.outline)
  live center = center_of(region.spot).point

  if itch > 0.0 {
    <g class="itch itch-{region.spot.name}" opacity={itch}>
      if part == :body {
        <circle cx={@center.x} cy={@center.y} r="125" clip-path="url(#body-edge)"/>
      } else {
        <path d={@path}/>
      }
    </g>
  }
  if threat is some(aim) and aim.shakes(region.spot) {
    if aim.spot == region.spot { <path class="casing" d={@path}/> }
    <path
      class="shaken shaken-{region.spot.name}"
      class.target={aim.spot == region.spot}
      d={@path}
    />
  }
}

// A ring that closes on the target as the wind-up runs out.
pub view Sights(position: Vector, progress: F64) {
  <g class="casing" transform={translate(position)}><Ring progress={progress}/></g>
  <g class="sights" transform={translate(position)}><Ring progress={progress}/></g>
}

view Ring(progress: F64) {
  <circle r={(26.0 + 90.0 * (1.0 - progress)).to_fixed(1)}/>
  <path d="M-34 0 h18 M34 0 h-18 M0 -34 v18 M0 34 v-18"/>
}

// How strongly each spot glows, from 0 to 1. The itchiest is always the brightest, even when
// several are past bearing.
pub fn glows(temper: Temper) -> List<F64> {
  brightest = max(temper.itch(temper.itchiest()), temper.buffalo.patience)
  Spot.all.map(spot => (F64(temper.itch(spot)) / F64(brightest)).round_to(2))
}
