path { stroke-linecap: round; stroke-linejoin: round }

.skin { fill: #3d3846 }
.barrel { fill: #37323f }
.hoof { fill: #1d1920 }
.part-body > .skin { fill: url(#hide) }
.part-head > .skin { fill: #5a5263; stroke: #2c2733; stroke-width: 4 }
:is(.part-near_ear, .part-far_ear) > .skin { fill: #5f5668; stroke: #2c2733; stroke-width: 4 }
:is(.part-far_thigh, .part-far_hind_shin, .part-far_forearm, .part-far_fore_shin) > .skin { fill: #2c2833 }
:is(.part-tail_root, .part-tail_middle) > .skin { fill: #322d3a }
.part-tail_tuft > .skin { fill: #25212b }

.inner-ear { fill: #a9787a }
.underside { fill: #6f5c62; opacity: 0.35 }
.dried-mud { fill: #a58a6c; opacity: 0.13 }
.sheen, .crease, .hairs { fill: none }
.sheen { stroke: #ffe2b0; stroke-width: 14; opacity: 0.1 }
.crease { stroke: #2c2733; stroke-width: 5; opacity: 0.5 }
.crease.faint { stroke-width: 4; opacity: 0.3 }
.mane { fill: #3d3846 }
.fringe { fill: #453e4e }
.hairs { stroke: #4a4353; stroke-width: 3 }
