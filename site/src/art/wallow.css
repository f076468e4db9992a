.mud { fill: #66422a }
.gloss { stroke: #8d6240; stroke-width: 9; stroke-linecap: round }
