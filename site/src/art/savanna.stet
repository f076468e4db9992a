// The sky and the land, which slide past as the buffalo walks.
import colors { Color }
import random
import ../rules/vector { at, mix }
import ./light { Tint }
import ./svg { translate }

// Each layer repeats after this distance.
const tile = 2400.0

const horizon = -150.0

// `day` goes from 0 in the morning to 1 at sunset.
pub view Savanna(day: F64, walked: F64) {
  <Sky day={day}/>
  <Layer distance={walked * 0.06 + 300.0} color={Tint.cloud.at(day)}>
    <Cloud x={250.0} y={-690.0} size={1.0}/>
    <Cloud x={1080.0} y={-590.0} size={0.7}/>
    <Cloud x={1650.0} y={-900.0} size={1.2}/>
    <Cloud x={2150.0} y={-560.0} size={0.6}/>
  </Layer>
  <Layer distance={walked * 0.02} color={Tint.mountain.at(day)}>
    <path d="M380 -140 Q640 -200 790 -318 Q820 -338 860 -330 L930 -334 Q960 -330 985 -308 Q1130 -190 1420 -140Z"/>
  </Layer>
  <Layer distance={walked * 0.1} color={Tint.hills.at(day)}>
    <path d="M-1 -160 Q250 -225 560 -172 T1150 -180 T1750 -190 T2401 -160 V-140 H-1Z"/>
  </Layer>
  <rect x="-4000" y={horizon} width="8000" height="200" fill="{Tint.plain.at(day)}"/>
  <Layer distance={walked * 0.28} color={Tint.trees.at(day)}>
    <Acacia x={180.0} y={-140.0} size={0.35}/>
    <Acacia x={830.0} y={-112.0} size={0.8}/>
    <Acacia x={1290.0} y={-142.0} size={0.3}/>
    <Acacia x={1860.0} y={-104.0} size={1.05}/>
    <Giraffe x={1120.0}/>
    <Giraffe x={2290.0}/>
  </Layer>
  <Layer distance={walked * 0.6} color={Tint.earth.at(day)}>
    <path d={tufts(1, -95.0, -40.0, 0.55)}/>
  </Layer>
  <rect x="-4000" y="-22" width="8000" height="2000" fill="{Tint.earth.at(day)}"/>
  <Layer distance={walked} color={Tint.grass.at(day)}>
    <path d={tufts(2, 30.0, 80.0, 0.8)} opacity="0.6"/>
  </Layer>
  <Layer distance={walked * 1.4} color={Tint.grass.at(day)}>
    <path d={tufts(3, 110.0, 420.0, 1.5)}/>
  </Layer>
}

view Sky(day: F64) {
  live sun = at(mix(-260.0, -540.0, day), mix(-650.0, horizon - 22.0, day * day))

  <linearGradient id="sky" gradientUnits="userSpaceOnUse" x1="0" y1="-950" x2="0" y2={horizon}>
    <stop offset="0" stop-color="{Tint.zenith.at(day)}"/>
    <stop offset="0.6" stop-color="{Tint.sky.at(day)}"/>
    <stop offset="1" stop-color="{Tint.horizon.at(day)}"/>
  </linearGradient>
  <rect x="-4000" y="-4000" width="8000" height="4000" fill="url(#sky)"/>
  <g class="sun" transform={translate(@sun)} fill="{Tint.sun.at(day)}">
    <circle r="150" opacity="0.12"/>
    <circle r="100" opacity="0.2"/>
    <circle r={mix(52.0, 76.0, day)}/>
  </g>
}

view Layer(distance: F64, color: Color, children: view()) {
  <g fill="{color}" transform={translate(at(-distance.floor_mod(tile), 0.0))}>
    for copy_number in -1..=1 {
      <g transform="translate({F64(copy_number) * tile} 0)">children()</g>
    }
  </g>
}

view Cloud(x: F64, y: F64, size: F64) {
  <path
    transform="translate({x} {y}) scale({size})"
    opacity="0.6"
    d="M-150 0 a18 18 0 0 1 0 -36 h50 a20 20 0 0 1 20 -30 h110 a20 20 0 0 1 20 30 h110 a18 18 0 0 1 0 36Z"
  />
}

view Acacia(x: F64, y: F64, size: F64) {
  <g transform="translate({x} {y}) scale({size})">
    <path d="M-9 0 Q0 -70 -14 -105 L-84 -172 L-74 -176 L-6 -122 L4 -190 H13 L9 -112 L86 -168 L92 -162 L12 -92 Q8 -50 13 0Z"/>
    <path d="M-165 -166 Q-150 -202 -85 -200 Q-55 -232 15 -226 Q80 -230 104 -198 Q165 -196 176 -160 Q90 -148 40 -176 Q-20 -184 -50 -166 Q-110 -156 -165 -166Z"/>
  </g>
}

view Giraffe(x: F64) {
  <path
    transform="translate({x} -136)"
    d="M-20 0 l2 -36 q0 -10 12 -12 l14 -6 l16 -38 l-1 -7 l4 3 l13 9 l-2 3 l-9 -2 l-10 44 l1 42 h-3 l-5 -32 l-22 0 l-7 32Z"
  />
}

// One path for all the tufts of grass in a tile, rooted between two heights.
fn tufts(seed: Int, top: F64, bottom: F64, size: F64) -> Text {
  var rng = random.new(seed), path = ""
  for _ in 0..34 {
    root = at(rng.float() * tile, mix(top, bottom, rng.float()))
    for blade in -2..=2 {
      lean = (F64(blade) * 9.0 + rng.float() * 6.0) * size
      height = (26.0 + rng.float() * 22.0 - F64(blade.abs()) * 4.0) * size
      path += "M{(root.x + F64(blade) * 3.0 * size).round()} {root.y.round()}l{lean.round()} {-height.round()}l{(5.0 * size - lean).round()} {height.round()}Z"
    }
  }

  path
}
