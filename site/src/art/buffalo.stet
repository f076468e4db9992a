// The buffalo. Each part is drawn once, in its own coordinates, and a pose only moves it.
import math { pi }
import ../rules/anatomy { Part }
import ../rules/herd { Buffalo }
import ../rules/pose { Pose, barrel_center }
import ../rules/vector { Vector, scale, shift }
import ./face { Expression, Face, Horns }
import ./svg { matrix, path_of }

// `marks` draws what's on a part's skin, in that part's coordinates.
pub view Figure(buffalo: Buffalo, pose: Pose, expression: Expression, marks: view(Part)) {
  <g class="buffalo {buffalo.name}">
    <Paints/>
    for part in Part.all {
      if part == :body and pose.posture.roll > 0.0 { <Barrel pose={pose}/> }
      <g class="part-{part.name}" transform={matrix(pose.transform(part))}>
        <Skin part={part}/>
        if part == :head { <Face expression={expression}/> }
        marks(part)
        if part == :head { <Horns/> }
      </g>
    }
  </g>
}

view Paints() {
  <defs>
    <linearGradient id="hide" gradientUnits="userSpaceOnUse" x1="0" y1="-510" x2="0" y2="-200">
      <stop offset="0" class="top"/>
      <stop offset="0.45" class="middle"/>
      <stop offset="1" class="bottom"/>
    </linearGradient>
    <clipPath id="body-edge"><path d={path_of(Part.body.outline())}/></clipPath>
  </defs>
}

// While the near flank turns edge-on in a roll, this is the rest of the body behind it.
view Barrel(pose: Pose) {
  live thickness = (pose.posture.roll * pi).sin() * 0.85
  live transform =
    shift(-barrel_center).then(scale(1.0, @thickness)).then(shift(barrel_center)).then(pose.upright)

  <path class="barrel" d={path_of(Part.body.outline())} transform={matrix(@transform)}/>
}

view Skin(part: Part) {
  if part is :hind_shin | :fore_shin | :far_hind_shin | :far_fore_shin {
    <path class="hoof" d="M96 -24 L122 -33 Q126 -33 126 -28 V22 Q126 27 121 27 L96 24Z"/>
  }
  if part == :body {
    <path
      class="mane"
      d="M60 -495 l8 -16 l12 6 l8 -17 l14 8 l10 -16 l13 10 l13 -14 l11 12 l15 -12 l9 13 l16 -9 l6 14 l17 -5 l4 14 l17 -2 l2 22Z"
    />
  }
  <path class="skin" d={path_of(part.outline())}/>
  match part {
    :body => <Coat/>
    :near_ear | :far_ear => {
      <path class="inner-ear" d="M42 2 Q100 -26 160 4 Q104 34 42 2Z"/>
      <path
        class="fringe"
        d="M62 15 l16 22 l2 -14 l16 22 l2 -17 l17 19 l1 -19 l17 15 l0 -19 l16 11 l0 -20 q-44 20 -87 0Z"
      />
    }
    :tail_tuft => <path class="hairs" d="M34 -8 q30 -10 62 -2 M40 2 h70 M34 10 q30 9 60 0"/>
    else => {}
  }
}

view Coat() {
  <g clip-path="url(#body-edge)">
    <path class="sheen" d={path_of(Part.body.outline())} transform="translate(0 7)"/>
    <path
      class="underside"
      d="M-215 -178 Q-150 -206 -60 -192 Q50 -182 120 -200 Q140 -190 135 -160 V-100 H-215Z"
    />
    <path
      class="dried-mud"
      d="M-345 -345 q30 -30 66 -12 q40 -8 36 26 q-14 34 -52 26 q-46 8 -50 -40Z M60 -400 q28 -26 62 -8 q22 26 -12 40 q-44 8 -50 -32Z M-120 -255 q40 -22 76 0 q10 26 -34 26 q-40 0 -42 -26Z"
    />
  </g>
  <path
    class="crease"
    d="M-215 -405 Q-160 -320 -208 -196 M135 -405 Q88 -310 132 -178 M272 -345 Q292 -270 262 -186"
  />
  <path
    class="crease faint"
    d="M-70 -360 q-20 55 -2 108 M-22 -366 q-20 58 -2 116 M26 -362 q-18 54 -2 108 M312 -330 q14 44 -4 86 M346 -322 q12 34 0 64 M300 -462 q14 30 6 56 M332 -456 q12 24 6 44 M-300 -440 q22 -14 46 -4"
  />
}
