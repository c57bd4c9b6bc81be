.family-link { font: inherit; color: var(--ink); text-decoration-color: #b8a67e }
.star { display: inline-block; width: 1em; margin-inline: 2px 3px; vertical-align: -0.1em; fill: var(--gold); stroke: var(--ink); stroke-linejoin: round }
