.legs {
  fill: none;
  stroke: #e8c9a0;
  stroke-width: 1.5;
  stroke-linejoin: round;
  stroke-linecap: round;
}

.head { fill: #e07a3a }
.shell { fill: #ffb53d; stroke: #2c2230; stroke-width: 1.2 }
.glint { fill: #fff; opacity: 0.7 }
.fat .bug { scale: 1.65 }
.fat .shell { fill: #9fe3e0 }
.tugged .bug { animation: wriggle 0.09s infinite alternate }

.feet { stroke: #4a2f18; stroke-width: 2.2; stroke-linecap: round }
.shadow { fill: #5c3d20 }
.mound { fill: #c9a875 }
.crown { fill: #e3cfa8 }
.fat .lump { scale: 1.25 }
.rapped .lump { animation: shake 0.0625s infinite alternate }
.knock { fill: var(--paper); stroke: var(--ink); stroke-width: 2; animation: knock 0.25s infinite }

@keyframes wriggle { from { transform: rotate(-16deg) } to { transform: rotate(16deg) scale(1.2) } }
@keyframes shake { from { transform: translateX(-3px) rotate(-9deg) } to { transform: translateX(3px) rotate(9deg) } }
@keyframes knock { to { transform: scale(0.7) } }
