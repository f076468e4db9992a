.splat { fill: #80603c; stroke: #5c3d20; stroke-width: 3 }
.plates { fill: #c9b08a }
.plates > :nth-child(2n) { fill: #c3a981 }
.plates > :nth-child(3n) { fill: #cfb894 }

.wet .splat { fill: #331c0b; stroke: #70492a; stroke-width: 2 }
.swells { fill: #4b2d15 }
.gleams { fill: #c4ad97 }
