.gazette { display: grid; justify-items: start; gap: 8px; margin-bottom: 14px }
h2 { width: 100%; padding-bottom: 4px; border-bottom: 3px double var(--ink); font: bold 1.3rem var(--font-heading) }
ul { margin: 0; padding-left: 1.1em; font-size: 0.88rem; line-height: 1.4 }
.row { --gap: 6px }
.warning-line { display: flex; align-items: center; gap: 6px; font-weight: 600; color: var(--alarm) }

.letter {
  display: grid;
  grid-template-columns: 1fr auto;
  margin-bottom: 10px;
  padding: 10px 14px;
  border: 1px solid var(--rule);
  background: var(--letter-paper);
  box-shadow: 0 1px 3px #33291f22;
}
.letter:nth-of-type(odd) { rotate: -0.3deg }
.letter:nth-of-type(even) { rotate: 0.25deg }
.body { grid-column: 1 / -1; font: 1rem/1.35 var(--font-heading) }
.answered .body { color: var(--faint-ink) }

footer { display: flex; flex-wrap: wrap; align-items: center; justify-content: space-between; gap: 4px 8px; margin-top: 6px }
.signature { font: italic 1rem var(--font-heading) }
.answer { align-self: end; margin: 6px 0 0 8px }
