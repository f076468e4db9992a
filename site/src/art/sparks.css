.wake {
  fill: none;
  stroke: var(--gold);
  stroke-width: 9;
  stroke-linecap: round;
  stroke-linejoin: round;
  opacity: 0.55;
}

.pop { fill: none; stroke: var(--gold); stroke-width: 6; animation: burst 0.35s ease-out forwards }
.blow { fill: var(--paper); animation: burst 0.35s ease-out forwards }
.dust { fill: #f3dcae; animation: burst 0.9s ease-out forwards }

.flakes { animation: drop 0.9s ease-in forwards }
.flake { fill: #d6c09b; stroke: #5c3d20; stroke-width: 2.5; animation: fling 0.9s ease-out forwards }

.points {
  fill: var(--paper);
  stroke: var(--ink);
  stroke-width: 6;
  stroke-linejoin: round;
  paint-order: stroke;
  font: 800 30px var(--font-heading);
  text-anchor: middle;
  animation: rise 0.9s ease-out forwards;
}
.points:is(.snatched, .cracked) { fill: var(--gold); font-size: 42px }

@keyframes burst { from { transform: scale(0.4) } to { transform: scale(1.5); opacity: 0 } }
@keyframes rise { 60% { opacity: 1 } to { transform: translateY(-55px); opacity: 0 } }
@keyframes fling { from { translate: 40px } to { translate: 190px; rotate: 260deg } }
@keyframes drop { 65% { opacity: 1 } to { transform: translateY(110px); opacity: 0 } }
