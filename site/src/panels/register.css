h2 { margin-bottom: 4px; font: bold 1.1rem var(--font-heading) }
.none { font-size: 0.88rem; color: var(--faint-ink) }
.disputed-houses, .promises { margin: 0 0 14px; padding: 0; list-style: none; font-size: 0.88rem; line-height: 1.5 }
.family-link { font: inherit; color: var(--ink); text-decoration-color: #b8a67e }
.star { display: inline-block; width: 1em; margin-inline: 2px 3px; vertical-align: -0.1em; fill: var(--gold); stroke: var(--ink); stroke-linejoin: round }
