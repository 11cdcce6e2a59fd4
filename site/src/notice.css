.notice {
  grid-area: stage;
  z-index: 1;
  place-self: start center;
  display: grid;
  gap: 0.6rem;
  justify-items: center;
  max-width: 21rem;
  margin-top: 44%;
  padding: 0.9rem 1.3rem;
  border: 1px solid var(--stone-edge);
  border-radius: 12px;
  background: #120f1be6;
  font: 1.25rem/1.3 var(--font-heading);
  text-align: center;
  text-wrap: balance;
}

/* A pause that has three buttons starts higher, so that it stays inside a phone's picture. */
.notice:has(:global(button:nth-of-type(3))) { margin-top: 22%; }

/* The glass can be dragged right through a tip. */
p.notice { pointer-events: none; }

/* A forecast stays up while all of the glass is set out, so it keeps clear of the hall. */
.notice.forecast { justify-self: end; max-width: 44%; margin: 1.5%; padding: 0.5rem 0.8rem; }

:global(main:has(.holding)) .notice { opacity: 0.4; }

/* On a phone that's held sideways, a tip mustn't hide the whole hall. */
@media (max-height: 32rem) {
  .notice { max-width: 14rem; padding: 0.4rem 0.6rem; font-size: 0.9rem; }
  .notice.forecast { padding: 0.2rem 0.4rem; font-size: 0.8rem; }
}

/* Where app.css puts the ledger below the picture, a tip goes between them. */
@media (orientation: portrait), (width < 35rem) {
  p.notice { grid-area: notice; margin-top: 0; font-size: 1.1rem; }
  .notice.forecast { justify-self: center; max-width: 21rem; margin: 0; }
}
