@import "stet/look";

@palette { color: #9c2f1f; gray: warm }

/* The page is papers on a dark desk, whatever the device's theme. The two countries' colors are
   also in map/countries.stet, the sketch's in map/marks.stet, and the star's in map/places.stet. */
:root {
  --font-heading: "Iowan Old Style", "Palatino Linotype", Palatino, Georgia, "Liberation Serif", serif;
  --radius: 5px;
  --desk: #1e2b2e;
  --paper: #faf4e4;
  --letter-paper: #fffdf6;
  --rule: #ddd0b2;
  --ink: #33291f;
  --faint-ink: #6c5f4e;
  --alarm: #b3261e;
  --pencil: #0b57d0;
  --comfort: #14753a;
  --gold: #ffd91a;
  --hatching: repeating-linear-gradient(135deg, var(--alarm) 0 1.5px, #fff 1.5px 5px);
}

.vesper { --flag: #7d4bb0; --flag-ink: #5b3187 }
.matin { --flag: #d98a0b; --flag-ink: #8a5400 }
.disputed { --flag: var(--hatching); --flag-ink: var(--alarm) }

.flag { color: var(--flag-ink); white-space: nowrap }
.flag::before { content: ""; display: inline-block; width: 0.7em; height: 0.7em; margin-right: 0.4em; background: var(--flag) }

dialog { background: var(--paper) }
dialog h2 { font: bold 1.3rem var(--font-heading); outline: none }

body { background: var(--desk) }
:where(h1, h2, h3, p) { margin: 0 }

.page {
  display: grid;
  grid-template: auto minmax(0, 1fr) / minmax(0, 1fr);
  gap: 10px;
  height: 100dvh;
  min-height: 560px;
  max-width: calc(120dvh + 348px);
  margin-inline: auto;
  padding: 10px 16px 14px;
  background: var(--desk);
  color: var(--ink);
}

main { display: grid; grid-template-columns: minmax(0, 1fr) clamp(380px, 34vw, 430px); gap: 14px }

.chart { display: grid; width: 100% }
.chart.over-house { cursor: pointer }
.chart canvas { grid-area: 1 / 1; width: 100% }

.desk {
  display: flex;
  flex-direction: column;
  min-height: 0;
  border-radius: var(--radius);
  background: var(--paper);
}
.desk [role="tablist"] { flex: none; padding-inline: 18px }
.desk [role="tab"] { gap: 6px }
.papers { flex: 1; min-height: 0; margin: 0; overflow-y: auto; padding: 14px 18px }

/* A name that the commissioner gives may be one very wide word. */
.papers :is(.sentence, .trouble, del, .gazette li, .report li > span), dialog [role="alert"] { overflow-wrap: anywhere }

.papers table { --row-background: var(--paper); font-size: 0.86rem }
.papers :is(td, th) { height: 32px; padding: 2px 4px; white-space: nowrap }

.preamble { margin-bottom: 12px; font: italic 1rem/1.35 var(--font-heading); color: var(--faint-ink) }

@media (max-width: 860px) {
  .page { height: auto; max-width: none; padding: 8px }
  main { display: block }
  .desk { margin-top: 10px }
  .papers { padding-inline: 12px }
}
