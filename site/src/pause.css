h2 { font: 800 1.8rem var(--font-heading) }
dl { display: grid; grid-template-columns: auto 1fr; gap: 0.6rem 1rem }
dt { color: #b92812; font: 700 1rem / 1.4 var(--font-heading) }
dd { margin: 0; line-height: 1.4 }

/* In a short window the help scrolls, and the buttons stay in view. */
footer { position: sticky; bottom: 0; background: var(--paper); box-shadow: 0 1rem 0 1.5rem var(--paper) }
