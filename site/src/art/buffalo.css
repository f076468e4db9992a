/* Each buffalo has one color, and all its shades are mixed from that. */
.dozy { --hide: #514a5a }
.thistle { --hide: #614b3d }
.thunder { --hide: #374253 }

.buffalo {
  --hide-lit: color-mix(in srgb, var(--hide), #f0e0e0 17%);
  --hide-face: color-mix(in srgb, var(--hide), #f0e0e0 7%);
  --hide-shaded: color-mix(in srgb, var(--hide), black 23%);
  --hide-dark: color-mix(in srgb, var(--hide), black 45%);
}

path { stroke-linecap: round; stroke-linejoin: round }

.top { stop-color: var(--hide-lit) }
.middle { stop-color: var(--hide) }
.bottom { stop-color: var(--hide-shaded) }

.skin, .barrel, .mane, .fringe { fill: var(--hide-shaded) }
.part-body > .skin { fill: url(#hide) }

:is(.part-head, .part-near_ear, .part-far_ear) > .skin {
  fill: var(--hide-face);
  stroke: var(--hide-dark);
  stroke-width: 4;
}

:is(.part-far_thigh, .part-far_hind_shin, .part-far_forearm, .part-far_fore_shin) > .skin,
:is(.part-tail_root, .part-tail_middle, .part-tail_tuft) > .skin {
  fill: var(--hide-dark);
}

.hoof { fill: #1d1920 }
.inner-ear { fill: #a9787a }
.underside { fill: #6f5c62; opacity: 0.35 }
.dried-mud { fill: #a58a6c; opacity: 0.13 }
.sheen, .crease, .hairs { fill: none }
.sheen { stroke: #ffe2b0; stroke-width: 14; opacity: 0.1 }
.crease { stroke: var(--hide-dark); stroke-width: 5; opacity: 0.5 }
.crease.faint { stroke-width: 4; opacity: 0.3 }
.hairs { stroke: var(--hide); stroke-width: 3 }
