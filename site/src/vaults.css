.vaults { display: flex; gap: 0.5rem; align-items: center; margin-top: auto; }
p { display: grid; flex: 1; line-height: 1.25; }
strong { font: 1.1rem var(--font-heading); }
small { color: var(--faint-ink); }
