@import "stet/look";

/* The red of an oxpecker's bill. */
@palette { color: #c8321e; gray: warm }

:root {
  --ink: #2c2230;
  --paper: #fff4dd;
  --bill: #d8361f;
  --gold: #ffc933;
  --radius: 0.9rem;
  --font-heading: "Rockwell", "Roboto Slab", "Iowan Old Style", Georgia, "DejaVu Serif", serif;
}

main {
  position: fixed;
  inset: 0;
  overflow: hidden;
  outline: none;
  -webkit-tap-highlight-color: transparent;
  color: var(--ink);
  transform-origin: 0 0;
}

/* No pinch zooms during play. On any other screen, one can zoom back out wherever it lands. */
main.in-play { touch-action: none }
main.zoomed:not(.in-play) * { touch-action: auto }

.scene {
  display: block;
  width: 100%;
  height: 100%;
  max-width: none;
  touch-action: none;
  cursor: crosshair;
  -webkit-user-select: none;
  user-select: none;
}

.tools { position: absolute; top: 0.75rem; right: 0.75rem; display: flex; gap: 0.4rem }

.tools button {
  width: 2.5rem;
  height: 2.5rem;
  border: 0;
  border-radius: 50%;
  background: var(--paper);
  color: var(--ink);
}

dialog { background: var(--paper); color: var(--ink) }

/* At dusk, the buffalo leaves the stage to its map. */
.cast.gone { opacity: 0; transition: opacity 0.9s 0.3s }
