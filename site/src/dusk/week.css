h2 {
  margin: 0 0 0.6rem;
  outline: none;
  color: var(--sunlight);
  font: 2.2rem/1.15 var(--font-heading);
  text-wrap: balance;
}
h3 { margin: 0 0 0.4rem; font: 1.15rem var(--font-heading); }
dl { display: grid; grid-template-columns: repeat(5, 1fr); gap: 0.3rem; margin: 0; }
dl div { padding: 0.2rem; border-radius: 8px; background: var(--panel); text-align: center; }
dt { color: var(--faint-ink); font-size: 0.78rem; }
abbr { text-decoration: none; }
dd { margin: 0; font: 1.15rem var(--font-heading); font-variant-numeric: lining-nums; }
