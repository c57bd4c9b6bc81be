.masthead { display: flex; flex-wrap: wrap; align-items: center; justify-content: space-between; gap: 6px 16px; color: var(--paper) }
h1 { font-size: 1.5rem; font-style: italic; font-weight: 400; color: inherit }

nav { display: flex; gap: 2px }
nav button { padding: 4px 8px; border-radius: var(--radius); font: 0.98rem var(--font-heading); color: var(--paper) }
nav button:enabled:hover { background: #ffffff22 }
nav button:disabled { opacity: 0.4 }
nav button[aria-current="step"]:is(:enabled, :disabled) { background: var(--paper); color: var(--ink); font-weight: bold; opacity: 1 }

@media (max-width: 860px) {
  h1 { font-size: 1.2rem }
  nav { order: 1; width: 100%; justify-content: space-between }
  nav button { padding: 8px 4px }
}
