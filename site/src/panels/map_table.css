/* The map is as large as fits, both ways, with room for the key. */
.map { container-type: size; display: grid; justify-content: center; align-content: start }
.sheet { position: relative; width: min(100cqw, (100cqh - 44px) * 1.2) }

.key {
  display: flex;
  flex-wrap: wrap;
  justify-content: center;
  gap: 2px 16px;
  margin: 8px 0 0;
  padding: 0;
  list-style: none;
  font-size: 0.76rem;
  color: #d9d2bf;
}
.key li, .caption li { display: flex; align-items: center; gap: 5px }
svg { width: 26px; border-radius: 2px; background: #d5ccae; fill: none; stroke: var(--ink) }
.alarm { stroke: var(--alarm); stroke-width: 1.4 }
.vesper { fill: var(--flag) }
.gold { fill: var(--gold) }

.frame { position: relative }
.caption {
  position: absolute;
  inset: auto auto 0 0;
  display: grid;
  grid-template-columns: auto 1fr;
  column-gap: 8px;
  margin: 0;
  padding: 4px 10px 4px 6px;
  list-style: none;
  border: 2px dotted var(--pencil);
  background: var(--letter-paper);
  font-size: 0.82rem;
  pointer-events: none;
}
.caption li:first-child { grid-column: 1 / -1 }
.caption strong { color: var(--pencil) }
.caption svg { background: none; stroke: none; stroke-linecap: round }
.pencil { stroke: var(--pencil); stroke-width: 4.6; stroke-dasharray: 0.1 9 }
.comfort { fill: var(--comfort) }
.harm { fill: var(--alarm) }
.sign { stroke: white; stroke-width: 1.8 }

/* A phone's map has room for just the first line, and the offer itself says the rest. */
@media (max-width: 600px) {
  .caption { padding: 0 4px; font-size: 0.68rem }
  .caption li:not(:first-child) { display: none }
  .caption li { gap: 2px }
  .caption svg { width: 20px }
}

@media (max-width: 860px) {
  .map { container-type: normal; display: block }
  .sheet { width: 100% }
}

/* On a phone the map stays in view, so that a change of wording can be watched. */
@media (max-width: 600px) and (min-height: 600px) {
  .map, .sheet { display: contents }
  .frame { position: sticky; top: 0; z-index: 3 }
}
