.hour { display: grid; grid-template-columns: 1fr auto; gap: 0.5rem; align-items: center; }
.hour progress { grid-column: 1 / -1; width: 100%; height: 4px; }
.clock { font: 1.6rem/1.1 var(--font-heading); font-variant-numeric: tabular-nums lining-nums; }
.sunlight { color: var(--faint-ink); font-size: 0.85rem; }
.advice { min-height: 2.7em; font: italic 1rem/1.35 var(--font-heading); }
