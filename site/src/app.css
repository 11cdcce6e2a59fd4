/* The page's frame has three layouts. notice.css and news.css follow the last two. */

/* 1. The picture is as large as the window's height allows, and the ledger stands beside it. */
main {
  --stage-width: calc((100svh - 2rem) * 1000 / 810);
  display: grid;
  grid-template: "stage masthead" auto "stage ledger" 1fr / minmax(0, var(--stage-width)) 20rem;
  gap: 0.75rem 1.5rem;
  justify-content: center;
  padding: 1rem;
}

.masthead { grid-area: masthead; display: flex; align-items: center; }
h1 { flex: 1; margin: 0; color: var(--sunlight); font-size: 2.1rem; font-weight: 500; line-height: 1; }
h1 span { color: var(--ink); font-size: 1.15rem; font-style: italic; }
.ledger { grid-area: ledger; display: flex; flex-direction: column; gap: 0.9rem; }

.stage {
  grid-area: stage;
  container-type: inline-size;
  position: sticky;
  top: 1rem;
  align-self: start;
  overflow: hidden;
  border-radius: 14px;
}

/* A warning lies over the sky, where it's seen in play and pushes nothing aside. */
.stage .alert {
  position: absolute;
  inset: 0 0 auto;
  display: block;
  padding: 0.2rem 0.5rem;
  border-radius: 0;
  background: var(--ember);
  color: var(--night);
  font-size: clamp(0.75rem, 2.5cqi, 1rem);
  line-height: 1.25;
  text-align: center;
  text-wrap: balance;
  pointer-events: none;
}

/* 2. On a small phone that's held sideways, the ledger is narrower, to leave room for the picture. */
@media (orientation: landscape) and (35rem <= width <= 38rem) {
  main {
    grid-template-columns: minmax(0, var(--stage-width)) 17rem;
    gap: 0.5rem;
    padding-inline: 0.5rem 0.75rem;
  }
  h1 { font-size: 1.6rem; }
  h1 span { font-size: 1rem; }
}

/* 3. In a tall or narrow window, the ledger goes below the picture. A drag on the picture doesn't
   scroll, so it's no wider than the window is tall, which leaves room to swipe. */
@media (orientation: portrait), (width < 35rem) {
  main { grid-template: "masthead" "stage" "notice" "ledger" / minmax(0, 1fr); padding: 0.75rem 0; }
  .masthead, .ledger { margin-inline: 0.75rem; }
  .stage { position: relative; top: 0; justify-self: center; width: min(100%, 100svh); border-radius: 0; }
}
