/* The margin undoes the readouts' padding, so that each sign points to the window's very edge. */
.signs { display: flex; justify-content: space-between; margin: 0.4rem -0.65rem 0 }
.side { display: flex; gap: 0.15rem }
.right { flex-direction: row-reverse }

p {
  display: flex;
  align-items: center;
  gap: 0.15rem;
  height: 2rem;
  margin: 0;
  color: var(--paper);
  font-variant-numeric: tabular-nums;
  white-space: nowrap;
}

.left p {
  padding-inline: 0.7rem 0.45rem;
  clip-path: polygon(0 50%, 0.75rem 0, 100% 0, 100% 100%, 0.75rem 100%);
}

.right p {
  padding-inline: 0.45rem 0.7rem;
  clip-path: polygon(100% 50%, calc(100% - 0.75rem) 0, 0 0, 0 100%, calc(100% - 0.75rem) 100%);
}

.beyond { background: var(--paper); color: var(--ink) }
.beyond svg { width: 1.25rem; height: 1.25rem; border-radius: 50%; background: var(--ink) }
.alarm { background: #b92812; animation: flash 0.25s infinite alternate }

@keyframes flash { to { opacity: 0.7 } }
