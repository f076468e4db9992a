header, .choices { position: absolute; inset-inline: 0.75rem; text-align: center }
header { display: block; top: 4.5dvh }

h1 {
  margin: 0;
  font-size: clamp(1.7rem, min(11vw, 9dvh), 5.5rem);
  font-weight: 800;
  line-height: 1.05;
  color: var(--ink);
}

h1 em { color: #b92812 }

header p {
  margin: 0.5em auto 0;
  font-size: clamp(0.9rem, 2.5dvh, 1.3rem);
  font-weight: 600;
  text-wrap: balance;
}

.choices { bottom: 3.5dvh; display: flex; flex-wrap: wrap; justify-content: center; gap: 0.75rem }

fieldset {
  display: grid;
  grid-template-columns: repeat(3, 1fr);
  flex: 0 1 36rem;
  gap: 0.5rem;
  min-width: 0;
  margin: 0;
  padding: 0;
  border: 0;
}

.choice {
  position: relative;
  display: grid;
  align-content: start;
  justify-items: center;
  gap: 0;
  padding: 0.55rem 0.25rem;
  border: 3px solid transparent;
  border-radius: var(--radius);
  background: color-mix(in srgb, var(--paper) 65%, transparent);
  cursor: pointer;
}
.choice:hover, .choice:has(:checked) { background: var(--paper) }
.choice:has(:checked) { border-color: var(--ink) }
.choice:has(:focus-visible) { outline: 3px solid var(--bill); outline-offset: 2px }

.choice input {
  position: absolute;
  inset: 0;
  width: 100%;
  height: 100%;
  margin: 0;
  opacity: 0;
  cursor: inherit;
}

.choice strong { font: 700 1.15rem var(--font-heading) }
.choice small { color: var(--ink); font-size: 0.82rem; line-height: 1.3 }

button { flex: 0 1 11rem; height: auto; min-height: 3.5rem; font: 800 1.5rem var(--font-heading) }

@media (max-height: 480px) {
  .choice { padding-block: 0.15rem }
  .choice strong { font-size: 1rem }
  .choice small { font-size: 0.72rem; line-height: 1.15 }
}

.facts span { white-space: nowrap }
