.masthead { display: flex; flex-wrap: wrap; align-items: center; justify-content: space-between; gap: 6px 16px; color: var(--paper) }
h1 { font-size: 1.5rem; font-style: italic; font-weight: 400; color: inherit }

nav, .tools { display: flex; gap: 2px }
.tools button { display: flex; align-items: center; gap: 6px; width: auto; padding: 5px 8px; border-radius: var(--radius); font-size: 0.85rem; color: var(--paper); white-space: nowrap }
nav button { padding: 4px 8px; border-radius: var(--radius); font: 0.98rem var(--font-heading); color: var(--paper) }
button:enabled:hover { background: #ffffff22 }
nav button:disabled { opacity: 0.4 }
nav button[aria-current="step"]:is(:enabled, :disabled) { background: var(--paper); color: var(--ink); font-weight: bold; opacity: 1 }

@media (max-width: 860px) {
  .masthead { column-gap: 4px }
  h1 { font-size: 1.2rem }
  .tools span { position: absolute; overflow: hidden; width: 1px; height: 1px; clip-path: inset(50%) }
  nav { order: 1; width: 100%; justify-content: space-between }
  nav button { padding: 8px 4px }
}
