.sunset {
  --clean: #b5d98b;
  --partly: #f3cf7a;
  --untouched: #b9aab4;

  position: absolute;
  top: 50%;
  left: 50%;
  display: grid;
  grid-template: "map title" auto "map figures" 1fr "map buttons" auto / minmax(0, 1fr) 15rem;
  gap: 0.75rem 1.5rem;
  width: min(70rem, 86vw);
  max-height: calc(100dvh - 1rem);
  padding: 1.5rem;
  overflow: auto;
  border-radius: 1.2rem;
  outline: none;
  background: var(--paper);
  box-shadow: 0 1rem 3rem #1a0d2088;
  translate: -50% -50%;
  animation: unfold 0.5s ease-out;
}

hgroup { grid-area: title }
h1 { margin: 0; font: 800 1.9rem / 1.1 var(--font-heading) }
hgroup p { margin: 0.4rem 0 0; color: var(--ink) }

figure {
  grid-area: map;
  align-self: safe center;
  min-width: 0;
  margin: 0;
  container-type: inline-size;
}

figcaption {
  display: flex;
  flex-wrap: wrap;
  justify-content: center;
  gap: 0.1rem 0.6rem;
  margin-top: 0.5rem;
  color: var(--ink);
  font-size: 0.82rem;
}

figcaption span { display: flex; align-items: center; gap: 0.3rem }
figcaption svg, .swatch { width: 1rem; height: 1rem }
.swatch { border: 1px solid var(--ink); border-radius: 0.25rem }
.clean { background: var(--clean) }
.partly { background: var(--partly) }
.untouched { background: var(--untouched) }

dl {
  grid-area: figures;
  display: grid;
  grid-template-columns: 1fr;
  align-content: start;
  gap: 0.2rem;
  margin: 0;
}

dl > div { display: flex; align-items: baseline; justify-content: space-between }
dt, dd { margin: 0; color: var(--ink); font-variant-numeric: tabular-nums }
.total { margin-bottom: 0.5rem; border-top: 2px solid var(--ink) }
.new-best > * { color: #b92812; font-weight: 700 }
.total > * { font: 800 1.6rem / 1.5 var(--font-heading) }

footer { grid-area: buttons; display: flex; flex-wrap: wrap; gap: 0.5rem }
footer button { flex: 1 1 8.5rem; min-height: 2.6rem }

@media (max-width: 760px) and (orientation: portrait) {
  /* The card stays below the Mute button, so that nothing scrolls under that. */
  .sunset {
    top: calc(50% + 1.625rem);
    grid-template: "title" "map" "figures" "buttons" / minmax(0, 1fr);
    width: calc(100vw - 1rem);
    max-height: calc(100dvh - 4.25rem);
    padding: 1rem;
  }

  h1 { font-size: min(1.9rem, 7.5vw) }
}

@media (max-height: 480px) {
  .sunset { gap: 0.3rem 1rem; padding: 0.75rem 1rem; font-size: 0.82rem }
  h1, .total > * { font-size: 1.15rem }
  dl { gap: 0 }
  footer button { flex-basis: 5rem; min-height: 2.2rem }
}

@keyframes unfold { from { opacity: 0; transform: translateY(2rem) rotate(-1.5deg) } }
