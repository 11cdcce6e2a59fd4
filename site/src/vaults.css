.vaults { display: grid; grid-template-columns: auto 1fr auto; gap: 0 0.5rem; align-items: center; margin-top: auto; }
p { display: grid; line-height: 1.25; }
strong { font: 1.1rem var(--font-heading); }
small { color: var(--faint-ink); }
.best-week { grid-column: 2 / -1; line-height: 1.25; }
