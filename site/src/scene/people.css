.walker { animation: step-out 0.4s; }
.sleeve, .lap, .shoes { fill: none; stroke-linecap: round; stroke-linejoin: round; }
.sleeve { stroke-width: 6; }
.lap { stroke-width: 12; }
.shoes { stroke: #a58b6f; stroke-width: 4; }
.carried { fill: #d9cdb4; }
.carried.finished { fill: var(--sunlight); stroke: #fff6d6; }

@keyframes step-out { from { opacity: 0.3; } }
