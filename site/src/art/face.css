path { stroke-linecap: round; stroke-linejoin: round }

.bridge { fill: var(--hide-lit) }
.muzzle { fill: var(--hide-dark) }
.nostril, .pupil { fill: #15121a }
.eye { fill: #fff4dd }
.lid { fill: var(--hide-shaded) }
.horn { fill: url(#horn); stroke: var(--hide-dark); stroke-width: 4 }

.wrinkle, .shine, .mouth, .brow, .shut-eye, .ridges {
  fill: none;
  stroke: var(--hide-dark);
  stroke-width: 4;
}

.wrinkle, .ridges { opacity: 0.3; stroke-width: 3 }
.shine { stroke: var(--hide-lit) }
.brow, .shut-eye { stroke: #1d1920; stroke-width: 5.5 }
