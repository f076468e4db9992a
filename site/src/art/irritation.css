.itch { fill: url(#itch); fill-opacity: 0.8 }
.shaken { fill: #ff5a3c; fill-opacity: 0.2 }

.target {
  animation: throb 0.25s infinite alternate;
  stroke: var(--paper);
  stroke-width: 4;
  stroke-dasharray: 12 10;
  stroke-linecap: round;
}

.sights { fill: none; stroke: var(--paper); stroke-width: 5; stroke-linecap: round }

/* A dark line under the pale ones keeps them plain on a pale crust. */
.casing { fill: none; stroke: var(--ink); stroke-width: 10; stroke-linecap: round; stroke-linejoin: round }

@keyframes throb { to { fill-opacity: 0.5 } }
