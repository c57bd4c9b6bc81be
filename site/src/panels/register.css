h2 { margin-bottom: 4px; font: bold 1.1rem var(--font-heading) }
.none { font-size: 0.88rem; color: var(--faint-ink) }
.disputed-houses, .promises { margin: 0 0 14px; padding: 0; list-style: none; font-size: 0.88rem; line-height: 1.5 }
