.family-card {
  position: absolute;
  top: 16px;
  right: 16px;
  display: grid;
  gap: 4px;
  width: 232px;
  padding: 6px 8px 10px 12px;
  border-radius: var(--radius);
  background: var(--letter-paper);
  box-shadow: 0 3px 14px #0005;
  font-size: 0.85rem;
}
.family-card.on-left { right: auto; left: 16px }

header { display: flex; align-items: center; justify-content: space-between }
h2 { font: bold 1rem/1.2 var(--font-heading) }
ol { margin: 2px 0 0; padding: 6px 0 0; border-top: 1px solid var(--rule); list-style: none }
li { display: grid; grid-template-columns: 2.8em 1fr 6em }

@media (max-width: 860px) {
  .family-card, .family-card.on-left { position: fixed; inset: auto 8px 68px; z-index: 4; width: auto }
}
