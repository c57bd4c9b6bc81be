.offers { display: grid; gap: 6px; margin: -4px 0 14px 10px; padding-left: 10px; border-left: 2px solid var(--rule); scroll-margin-bottom: 120px }
.offers > p { display: flex; align-items: center; gap: 8px; font: italic 0.95rem/1.3 var(--font-heading); color: var(--faint-ink) }

.offer {
  display: grid;
  justify-items: start;
  gap: 4px;
  padding: 8px 12px 10px;
  border: 1px dashed var(--faint-ink);
  border-radius: var(--radius);
  background: var(--letter-paper);
}
.offer:is(:hover, :focus-within) { border-color: var(--pencil) }
.offer.adopted { border: 1px solid var(--ink) }

h3 { font-size: 0.8rem; letter-spacing: 0.08em; text-transform: uppercase }
.sentence { font: 1.02rem/1.3 var(--font-heading) }
ul { margin: 0 0 4px; padding-left: 1.1em; font-size: 0.85rem; line-height: 1.4 }
.given { display: flex; align-items: center; gap: 6px; min-height: 26px; font-size: 0.85rem; font-weight: 600 }

/* The map stays at the top of a phone's screen, and mustn't hide the offer that has the focus. */
@media (max-width: 600px) and (min-height: 600px) {
  .offer, .offer button { scroll-margin-block: 84vw 72px }
}
