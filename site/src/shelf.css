.shelf { display: flex; gap: 2px; align-items: end; height: 3rem; border-bottom: 4px solid #7d573a; }
.shelf span { flex: 1; max-width: calc(100% / 18); border-radius: 2px 2px 0 0; }
.gap { height: 65%; background: var(--panel); }

.spine {
  background-image: linear-gradient(#0000 14%, #ffe9b0 0 19%, #0000 0 78%, #0004 0 86%, #0000 0);
  animation: shelve 0.5s ease-out;
}

@keyframes shelve { from { opacity: 0; transform: translateY(-1.2rem); } }
@media (prefers-reduced-motion: reduce) { .spine { animation: none; } }
