path { stroke-linecap: round; stroke-linejoin: round }

/* The pale rim shows on dark hide, and its casing on a pale crust. */
.casing { stroke: var(--ink); stroke-width: 10 }
.rim { fill: #8a6a3f; stroke: var(--paper); stroke-width: 5; paint-order: stroke }
.breast { fill: #f5d79a }
.wing { fill: #5f4628; transform-origin: 4px -31px }
.bill, .iris { fill: #ee3a20 }
.eye-ring { fill: var(--gold) }
.pupil { fill: #15121a }
.leg { fill: none; stroke: #f0b070; stroke-width: 3; transform-origin: 0 -14px }
.plumage { transform-origin: 0 -12px; transition: transform 80ms }
.glow { fill: var(--gold); fill-opacity: 0.3; stroke: var(--gold); stroke-width: 3 }

.stars {
  fill: var(--paper);
  font-size: 20px;
  text-anchor: middle;
  animation: scurry 0.4s infinite alternate;
}

.flap { fill: var(--paper); stroke: var(--ink); stroke-width: 2 }
.flap.spent { fill: var(--ink); opacity: 0.3 }

.muddy :is(.rim, .breast, .wing) { fill: #54351f }

.scrambling .leg { animation: scurry 0.1s infinite alternate }
.scrambling .leg.hind { animation-direction: alternate-reverse }
.scrambling .plumage { animation: bob 0.1s infinite alternate }
.tugging .plumage { animation: peck 0.13s infinite alternate }
/* It rears back and hammers, once for each knock that's heard, with its wing out for balance. */
.rapping .plumage { animation: hammer 0.25s infinite }
.rapping .wing { transform: rotate(60deg) scale(1.2) }
.gripping .plumage { transform: translateY(8px) scale(1.1, 0.78) }
.gripping .leg { stroke: var(--gold); stroke-width: 4; transform: scaleX(2) }
:is(.fluttering, .soaring) .wing { animation: beat 0.09s infinite alternate }
.soaring .wing { animation-duration: 0.22s }
.dazed .plumage { transform: translateY(6px) rotate(-28deg) }

@keyframes scurry { from { transform: rotate(-22deg) } to { transform: rotate(22deg) } }
@keyframes bob { to { transform: translateY(-3px) rotate(4deg) } }
@keyframes peck { from { transform: rotate(14deg) } to { transform: rotate(50deg) } }
@keyframes hammer { from, to { transform: rotate(55deg) } 65% { transform: rotate(-20deg) } }

@keyframes beat {
  from { transform: rotate(95deg) scale(1.35) }
  to { transform: rotate(-25deg) scale(1.2) }
}
