// What's drawn on the buffalo's skin, in the coordinates of the part that it's on.
import ../rules/anatomy { Part }
import ../rules/mud { Mud }
import ../rules/ticks { Tick }
import ./svg { translate }

pub view BitingTicks(ticks: [Tick], part: Part, mud: Mud, tugged: Size?, rapped: Size?) {
  for i, tick in ticks key i {
    if tick.patch.part == part and tick.is_biting() {
      is_buried = mud.buries(tick)
      <g
        class="tick {tick.kind.name}"
        class.tugged={tugged == i}
        class.rapped={rapped == i}
        class.buried={is_buried}
        transform={translate(tick.patch.point)}
      >
        if rapped == i { <Knock/> }
        if is_buried { <Lump/> } else { <g transform="rotate({i * 137})"><Bug/></g> }
      </g>
    }
  }
}

// Only its feet stick out.
view Lump() {
  <g class="lump">
    <path class="feet" d="M-15 -8 L15 8 M-17 1 L17 -1 M-14 10 L14 -10"/>
    <path
      class="shadow"
      d="M0 -13 C9 -13 14 -5 13 3 C12 11 6 14 -1 14 C-9 13 -14 8 -13 0 C-13 -7 -8 -13 0 -13Z"
    />
    <ellipse class="mound" cx="-0.7" cy="-1.7" rx="10.5" ry="9.5"/>
    <ellipse class="crown" cx="-1.7" cy="-4" rx="8" ry="6.3"/>
  </g>
}

// A burst around the lump, which is wide enough to show even if the bird stands on that.
view Knock() {
  <path
    class="knock"
    d="M0 -36 L8 -20 L25 -25 L20 -8 L36 0 L20 8 L25 25 L8 20 L0 36 L-8 20 L-25 25 L-20 8 L-36 0 L-20 -8 L-25 -25 L-8 -20Z"
  />
}

pub view Bug() {
  <g class="bug">
    <path
      class="legs"
      d="M-8 -14 l-2 7 L0 -2 L10 -7 l-2 -7 M-14 -6 l4 4 H10 l4 -4 M-14 7 l4 -4 L0 0 L10 3 l4 4 M-9 14 l0 -6 L0 1 L9 8 l0 6"
    />
    <circle class="head" cy="-8" r="3.2"/>
    <path class="shell" d="M0 -7.5 C6 -7 10 10 0 10 C-10 10 -6 -7 0 -7.5Z"/>
    <ellipse class="glint" cx="-2" cy="2" rx="1.6" ry="2.6"/>
  </g>
}
