.report { display: grid; gap: 10px; font-size: 0.88rem }
h2 { padding-bottom: 6px; border-bottom: 3px double var(--ink); font: bold 1.3rem/1.2 var(--font-heading) }
h3 { font: bold 1.1rem var(--font-heading) }
.score, .no-statue, .traveled { font: 1.05rem/1.35 var(--font-heading) }
ol, ul { margin: 0; padding: 0; list-style: none }
li { display: grid; grid-template-columns: 2.6em 1fr auto; gap: 8px; padding: 4px 0; border-top: 1px solid var(--rule); line-height: 1.35 }
