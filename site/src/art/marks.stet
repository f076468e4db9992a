// What's drawn on the buffalo's skin, in the coordinates of the part that it's on.
import ../rules/anatomy { Part }
import ../rules/ticks { Tick }
import ./svg { translate }

pub view BitingTicks(ticks: [Tick], part: Part, tugged: Size?) {
  for i, tick in ticks key i {
    if tick.patch.part == part and tick.is_biting() {
      <g
        class="tick {tick.kind.name}"
        class.tugged={tugged == i}
        transform="{translate(tick.patch.point)} rotate({i * 137})"
      >
        <Bug/>
      </g>
    }
  }
}

pub view Bug() {
  <g class="bug">
    <path
      class="legs"
      d="M-8 -14 l-2 7 L0 -2 L10 -7 l-2 -7 M-14 -6 l4 4 H10 l4 -4 M-14 7 l4 -4 L0 0 L10 3 l4 4 M-9 14 l0 -6 L0 1 L9 8 l0 6"
    />
    <circle class="head" cy="-8" r="3.2"/>
    <path class="shell" d="M0 -7.5 C6 -7 10 10 0 10 C-10 10 -6 -7 0 -7.5Z"/>
    <ellipse class="glint" cx="-2" cy="2" rx="1.6" ry="2.6"/>
  </g>
}
