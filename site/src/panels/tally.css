.tally { padding: 12px 18px 8px }
dl { display: flex; justify-content: space-between; gap: 8px; margin: 0 0 6px }
dl > :nth-child(2) { text-align: center }
dl > :last-child { text-align: end }
dt { font: bold 1.05rem/1.3 var(--font-heading); color: var(--flag-ink) }
dd { margin: 0; font-size: 0.76rem; color: var(--faint-ink) }
dd span { white-space: nowrap }

.land-bar { display: flex; height: 8px; overflow: hidden; border-radius: 4px }
.land-bar span { background: var(--flag); transition: width 0.25s }

.peace { font-size: 0.82rem; line-height: 1.2; color: var(--faint-ink) }
.peace strong { display: block; font: bold 1.25rem/1.2 var(--font-heading); color: var(--ink) }
