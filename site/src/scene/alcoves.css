text { fill: var(--ink); text-anchor: middle; }
.shade { fill: #0b0914; opacity: 0.45; }
.lamplight, .shine { opacity: 0; transition: opacity 0.25s; }
.is-dim :is(.lamplight, .shine) { opacity: 0.2; }
.is-reading :is(.lamplight, .shine) { opacity: 1; }

.wood, .stand, .glint, .leaf { fill: none; stroke-linecap: round; }
.wood { stroke: #7d573a; stroke-width: 4; }
.stand { stroke: #94733a; stroke-width: 3.5; }
.is-reading :is(.wood, .stand) { stroke: #402612; }
.pages { fill: #8b849b; }
.is-reading .pages { fill: #fffaea; }
.is-reading .leaf { stroke: #fff; stroke-width: 1.5; animation: turn-page 0.7s ease-in-out infinite; }

.bulb { fill: #232741; stroke: #a9b7e6; stroke-width: 1.5; transition: fill 0.25s; }
:is(.is-vacant, .is-arriving) .bulb { fill: #191a2b; stroke: #454a6b; }
.is-dim .bulb { fill: #5a4032; }
.is-reading .bulb { fill: #fff3c9; }
.glowing .bulb { fill: var(--unused-light); stroke: #e6f1ff; }
.glint { stroke: #fff; stroke-opacity: 0.25; stroke-width: 2.5; }
.gauge { fill: none; stroke: #ffb840; stroke-width: 4; }
.need { font-size: 20px; font-weight: 700; }
.is-reading .need { fill: #5b3a08; }
.globe.glowing .need { fill: #14213f; }

.words { font-size: 15px; }
.figures { display: none; font-size: 28px; }
:is(.is-arriving, .is-stopped) text { fill: var(--faint-ink); }
.plaque.is-dim text { fill: var(--ember); }
.plaque.is-reading text { fill: var(--sunlight); }
.plaque.glowing text { fill: var(--unused-light); }
.unread, .read { stroke: #1a1524; stroke-width: 7; }
.read { stroke: var(--sunlight); }

/* Sizes are in the picture's units, so 28 is 10 screen pixels in a picture that's 360 wide. */
@container (width < 600px) {
  .need { font-size: 28px; }
  .words { display: none; }
  .figures { display: inline; }
}

@keyframes turn-page { to { transform: rotate(-150deg); } }
@media (prefers-reduced-motion: reduce) { .is-reading .leaf { animation: none; } }
