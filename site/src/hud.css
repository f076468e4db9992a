.readouts { position: absolute; inset: 0; padding: 0.75rem; pointer-events: none }

/* The signs come after this, so they're just above the hide unless the advice needs that room. */
.upper { min-height: calc(37% - 1.4rem) }

/* The margin leaves room for the Mute and Pause buttons. */
.figures { display: flex; flex-wrap: wrap; gap: 0.4rem; margin-right: 5.75rem }

.pill {
  display: flex;
  align-items: center;
  gap: 0.4rem;
  height: 2.5rem;
  margin: 0;
  padding-inline: 0.8rem;
  border-radius: 2rem;
  background: color-mix(in srgb, var(--ink) 88%, transparent);
  color: var(--paper);
  font-size: 1.15rem;
  font-variant-numeric: tabular-nums;
  white-space: nowrap;
}
.pill > svg { width: 1.5rem; height: 1.5rem }
.pill small { color: inherit }
.pill.late { background: #b92812 }

meter { width: 8rem; height: 0.5rem; background: #fff3 }
meter::-webkit-meter-bar { background: none }
meter::-webkit-meter-optimum-value { background: var(--gold) }
meter::-moz-meter-bar { background: var(--gold) }

.pads { position: absolute; right: 0.9rem; bottom: 0.9rem; display: flex; gap: 0.7rem }

.pad {
  display: grid;
  place-content: center;
  gap: 0;
  width: 4.9rem;
  height: 4.9rem;
  padding: 0;
  border: 3px solid var(--ink);
  border-radius: 50%;
  background: var(--paper);
  color: var(--ink);
  font: 800 1.15rem var(--font-heading);
  touch-action: none;
  -webkit-user-select: none;
  user-select: none;
}
.pad small { color: inherit; font: 500 0.75rem var(--font-sans) }
.pad:active, .pad[aria-pressed="true"] { background: var(--gold) }

@media (pointer: coarse) { .pad small { display: none } }

@media (max-width: 640px) {
  .pill { gap: 0.25rem; padding-inline: 0.55rem; font-size: 0.95rem }
  .pill > svg { width: 1.2rem; height: 1.2rem }
  meter { display: none }
}

.advice {
  position: absolute;
  inset: auto 12.5rem 0.9rem;
  display: flex;
  justify-content: center;
}

.advice p {
  margin: 0;
  padding: 0.45rem 1.1rem;
  border-radius: var(--radius);
  background: var(--paper);
  text-align: center;
  line-height: 1.3;
}

.advice b { display: block; font: 800 1.2rem var(--font-heading) }
.advice .threat { background: #b92812; color: var(--paper) }

/* With no room beside the pads, it goes under the figures, however many lines those take. */
@media (max-width: 640px) { .advice { position: static; margin-top: 0.75rem } }

@media (max-height: 480px) {
  .advice { bottom: 0.3rem }
  .advice p { padding-block: 0.15rem; font-size: 0.8rem }
  .advice b { font-size: 0.95rem }
}
