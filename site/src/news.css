/* A resting pointer keeps news up after its turn, so the newest two take its place. */
.news :global(.toast:nth-child(n + 3 of [data-kind="info"])) { display: none; }

/* A touch screen has larger news and buttons, which on a short one would meet at Pause. */
@media (max-height: 36rem) {
  .news { --toasts-inset: auto 0.75rem 0.5rem auto; }
  .news :global(.toast) { padding-block: 0.3rem; font-size: 0.875rem; }
}

/* Where app.css narrows the ledger, the news is as narrow, so that it stays off the picture. */
@media (orientation: landscape) and (35rem <= width <= 38rem) {
  .news { width: 17rem; }
}
