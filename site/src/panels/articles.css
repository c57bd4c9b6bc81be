.landless { margin-bottom: 12px; font-size: 0.88rem; font-weight: 600; color: var(--alarm) }

.articles { display: grid; gap: 8px; margin: 0 0 8px; padding: 0; list-style: none; outline: none }

.article {
  min-width: 0;
  padding: 6px 12px 10px;
  border: 1px solid var(--rule);
  border-radius: var(--radius);
  background: var(--letter-paper);
}
.article.amended { border-color: var(--ink) }
.article.flagged { border-color: var(--alarm); box-shadow: inset 3px 0 var(--alarm) }

header { display: flex; align-items: center; gap: 4px; min-height: 30px }
h3 { margin-right: auto; font-size: 0.8rem; letter-spacing: 0.08em; text-transform: uppercase; white-space: nowrap }

select { field-sizing: content; width: auto; min-width: 0; max-width: 100%; height: auto; min-height: 0; cursor: pointer }
select.phrase { padding-block: 3px; border-color: var(--rule); background-color: transparent; font-size: 0.8rem }

.sentence { font: 1.08rem/1.6 var(--font-heading) }
select.blank {
  display: inline-block;
  padding: 0 24px 0 5px;
  border: 0;
  border-bottom: 1.5px solid var(--ink);
  border-radius: 3px 3px 0 0;
  background-color: #f3e7c4;
  background-position: right 12px center, right 7px center;
  box-shadow: none;
  font: inherit;
  line-height: 1.35;
}
select.blank.lost { border-color: var(--alarm); background-color: #fbe0db; color: var(--alarm) }
select.blank.empty { border-bottom-style: dashed; font-style: italic }
option { font-style: normal }
option:enabled { color: var(--ink) }

.in-force { margin-top: 8px; padding-top: 6px; border-top: 1px solid var(--rule) }
.in-force [role=status] { font-size: 0.85rem; color: var(--faint-ink) }

.trouble { display: flex; gap: 6px; margin-top: 6px; font-size: 0.85rem; color: var(--faint-ink) }
.trouble :global(svg) { flex: none; margin-top: 2px }
.flagged .trouble { color: var(--alarm) }

.former { display: grid; justify-items: start; gap: 4px; margin-top: 6px; font-size: 0.85rem }
.former del { font: 0.95rem/1.3 var(--font-heading); color: var(--faint-ink) }

.omen { margin-top: 8px; font: italic 0.95rem var(--font-heading); color: #9a3a10 }
