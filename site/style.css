@import "stet/look";

@palette { color: #f2bd5a; gray: cool }

:root {
  --font-heading: "Iowan Old Style", "Palatino Linotype", Palatino, Georgia, "Liberation Serif", serif;
  --night: #120f1b;
  --panel: #1e192b;
  --stone: #363047;
  --stone-edge: #5d5378;
  --ink: #f4ecdc;
  --faint-ink: #b5abc9;
  --sunlight: #ffd67e;
  --unused-light: #9cc8ff;
  --ember: #ffa17a;
  --brass: #d5a24a;
  --pane: #7fe3ee;
  color-scheme: dark;
}

/* The look's own surfaces, tinted to match the rock. */
.dark {
  --background: var(--night);
  --foreground: var(--ink);
  --muted-foreground: var(--faint-ink);
  --primary-text: var(--sunlight);
  --card: var(--panel);
  --popover: var(--panel);
  --secondary: #2f2940;
  --muted: #2f2940;
  --accent: #3a3350;
  --border: #332c46;
}

html, body, main { background: var(--night); color: var(--ink); }

/* The picture is as large as the window's height allows, and the ledger stands beside it. */
main {
  --stage-width: calc((100svh - 2rem) * 1000 / 810);
  display: grid;
  grid-template: "stage masthead" auto "stage ledger" 1fr / minmax(0, var(--stage-width)) 20rem;
  gap: 0.75rem 1.5rem;
  justify-content: center;
  padding: 1rem;
}

.stage {
  grid-area: stage;
  container-type: inline-size;
  position: sticky;
  top: 1rem;
  align-self: start;
  overflow: hidden;
  border-radius: 14px;
}

/* A warning lies over the sky, where it's seen in play and pushes nothing aside. */
.stage .alert {
  position: absolute;
  inset: 0 0 auto;
  display: block;
  padding: 0.2rem 0.5rem;
  border-radius: 0;
  background: var(--ember);
  color: var(--night);
  font-size: clamp(0.75rem, 2.5cqi, 1rem);
  line-height: 1.25;
  text-align: center;
  text-wrap: balance;
  pointer-events: none;
}

.notice {
  grid-area: stage;
  z-index: 1;
  place-self: start center;
  display: grid;
  gap: 0.6rem;
  justify-items: center;
  max-width: 21rem;
  margin-top: 44%;
  padding: 0.9rem 1.3rem;
  border: 1px solid var(--stone-edge);
  border-radius: 12px;
  background: #120f1be6;
  font: 1.25rem/1.3 var(--font-heading);
  text-align: center;
  text-wrap: balance;
}

/* A pause that has three buttons starts higher, so that it stays inside a phone's picture. */
.notice:has(button:nth-of-type(3)) { margin-top: 22%; }

/* The glass can be dragged right through a tip. */
p.notice { pointer-events: none; }

/* A forecast stays up while all of the glass is set out, so it keeps clear of the hall. */
.notice.forecast { justify-self: end; max-width: 44%; margin: 1.5%; padding: 0.5rem 0.8rem; }

main:has(.holding) .notice { opacity: 0.4; }

/* A resting pointer keeps news up after its turn, so the newest two take its place. */
.toast:nth-child(n + 3 of [data-kind="info"]) { display: none; }

.ledger { grid-area: ledger; display: flex; flex-direction: column; gap: 0.9rem; }
.masthead { grid-area: masthead; display: flex; align-items: center; }
p { margin: 0; }
h1 { flex: 1; margin: 0; color: var(--sunlight); font-size: 2.1rem; font-weight: 500; line-height: 1; }
h1 span { color: var(--ink); font-size: 1.15rem; font-style: italic; }

/* A touch screen has larger news and buttons, which on a short one would meet at Pause. */
@media (max-height: 36rem) {
  .toasts { --toasts-inset: auto 0.75rem 0.5rem auto; }
  .toast { padding-block: 0.3rem; font-size: 0.875rem; }
}

/* On a phone that's held sideways, a tip mustn't hide the whole hall. */
@media (max-height: 32rem) {
  .notice { max-width: 14rem; padding: 0.4rem 0.6rem; font-size: 0.9rem; }
  .notice.forecast { padding: 0.2rem 0.4rem; font-size: 0.8rem; }
}

/* On a small one, the ledger and the news are narrower, to leave room for the picture. */
@media (orientation: landscape) and (35rem <= width <= 38rem) {
  main {
    grid-template-columns: minmax(0, var(--stage-width)) 17rem;
    gap: 0.5rem;
    padding-inline: 0.5rem 0.75rem;
  }
  h1 { font-size: 1.6rem; }
  h1 span { font-size: 1rem; }
  .toasts { width: 17rem; }
}

/* In a tall or narrow window, the ledger goes below the picture. A drag on the picture doesn't
   scroll, so it's no wider than the window is tall, which leaves room to swipe. */
@media (orientation: portrait), (width < 35rem) {
  main { grid-template: "masthead" "stage" "notice" "ledger" / minmax(0, 1fr); padding: 0.75rem 0; }
  .masthead, .ledger { margin-inline: 0.75rem; }
  .stage { position: relative; top: 0; justify-self: center; width: min(100%, 100svh); border-radius: 0; }
  p.notice { grid-area: notice; margin-top: 0; font-size: 1.1rem; }
  .notice.forecast { justify-self: center; max-width: 21rem; margin: 0; }
}
