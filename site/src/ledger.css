.hour { display: grid; grid-template-columns: 1fr auto; gap: 0.5rem; align-items: center; }
.day-bar { grid-column: 1 / -1; display: grid; grid-template-columns: repeat(12, minmax(0, 1fr)); }
.day-bar progress { grid-column: 1 / -1; width: 100%; height: 4px; }
.cloudy-hour {
  grid-row: 2;
  display: grid;
  place-items: center;
  height: 1.2rem;
  border-radius: 0 0 4px 4px;
  background: #4b5068;
  color: #dfe3ee;
}
.clock { font: 1.6rem/1.1 var(--font-heading); font-variant-numeric: tabular-nums lining-nums; }
.sunlight { color: var(--faint-ink); font-size: 0.85rem; }
.advice { min-height: 2.7em; font: italic 1rem/1.35 var(--font-heading); }
.week-count { color: var(--sunlight); font-size: 0.85rem; }
.count { margin: 0 0 0.25rem; font: 1.15rem var(--font-heading); }

.desks { display: grid; grid-template-columns: 1fr 1fr; gap: 0.4rem; margin: 0; padding: 0; }
.desks li {
  position: relative;
  display: grid;
  align-content: start;
  min-height: 6.5rem;
  margin: 0;
  padding: 0.4rem 0.6rem;
  border: 1px solid transparent;
  border-radius: 8px;
  background: var(--panel);
  color: var(--faint-ink);
  font-size: 0.78rem;
  font-variant-numeric: tabular-nums;
  line-height: 1.35;
  transition: background 0.25s, border-color 0.25s;
}
.desks strong { justify-self: start; }
.desks cite { color: var(--ink); font: italic 0.92rem/1.25 var(--font-heading); }
.desks small { font-size: 0.72rem; }
.to-go { position: absolute; top: 0.45rem; right: 0.6rem; }
.next { margin-top: 0.15rem; padding-top: 0.15rem; border-top: 1px solid var(--stone); }
.desks .is-vacant { grid-template-rows: 1fr; border: 1px dashed var(--stone); background: none; }
.is-vacant .light-level { place-self: center; }
.desks .is-reading { border-color: #8a6a2f; background: #33261f; }
.is-reading .light-level { color: var(--sunlight); }
:is(.is-dark, .is-dim) .light-level { color: var(--ember); }
