h2 { font: 800 1.8rem var(--font-heading) }
dl { display: grid; grid-template-columns: auto 1fr; gap: 0.6rem 1rem }
dt { color: #b92812; font: 700 1rem / 1.4 var(--font-heading) }
dd { margin: 0; line-height: 1.4 }
