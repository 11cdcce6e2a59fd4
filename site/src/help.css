h2 { outline: none; font: 1.6rem var(--font-heading); }
ul { display: grid; gap: 0.6rem; padding: 0; list-style: none; }
b { color: var(--sunlight); }
