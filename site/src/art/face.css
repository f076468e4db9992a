path { stroke-linecap: round; stroke-linejoin: round }

.bridge { fill: #6b6274 }
.muzzle { fill: #2c2733 }
.nostril, .pupil { fill: #15121a }
.eye { fill: #fff4dd }
.lid { fill: #4a4353 }
.horn { fill: url(#horn); stroke: #2c2733; stroke-width: 4 }

.wrinkle, .shine, .mouth, .brow, .shut-eye, .ridges { fill: none; stroke: #2c2733; stroke-width: 4 }
.wrinkle, .ridges { opacity: 0.3; stroke-width: 3 }
.shine { stroke: #6b6274 }
.brow, .shut-eye { stroke: #1d1920; stroke-width: 5.5 }
