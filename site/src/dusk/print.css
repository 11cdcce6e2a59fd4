#print { display: block; width: 100%; }

/* The picture develops an hour at a time. */
.exposure { animation: develop 0.7s backwards; }
@keyframes develop { from { opacity: 0; } }
@media (prefers-reduced-motion: reduce) { .exposure { animation: none; } }
