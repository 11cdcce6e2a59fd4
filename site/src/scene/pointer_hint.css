.hint { fill: none; stroke: #fff; stroke-linecap: round; }
.trail, .goal { stroke-width: 2.5; stroke-dasharray: 1 9; }
.fingertip {
  stroke-width: 30;
  stroke-dasharray: 0 200;
  opacity: 0.55;
  animation: act-out 2.4s ease-in-out infinite;
}

@keyframes act-out {
  0% { opacity: 0; }
  20% { opacity: 0.55; stroke-dashoffset: 0; }
  80% { opacity: 0.55; stroke-dashoffset: -99.9; }
  100% { opacity: 0; stroke-dashoffset: -99.9; }
}

@media (prefers-reduced-motion: reduce) { .fingertip { animation: none; } }
