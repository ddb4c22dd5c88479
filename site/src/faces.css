.face { display: block; width: 100%; overflow: visible; stroke-linecap: round; }
.halo { fill: var(--voice); opacity: 0.3; animation: pulse 0.36s ease-in-out infinite alternate; }
.skin { fill: #ffdcb8; stroke: var(--voice); stroke-width: 3; }
.cheek { fill: #f58f7c; opacity: 0.6; }
.eyes { stroke: #3a2420; stroke-width: 4.5; }
.line { fill: none; stroke: #3a2420; stroke-width: 2; }
.mouth { fill: #6e1d24; transition: rx 70ms, ry 70ms; }
.hair { fill: #d99a2b; }
.braids { fill: none; stroke: #d99a2b; stroke-width: 9; stroke-dasharray: 0.5 6.5; }
.petals { stroke: white; stroke-width: 4; }
.pollen { fill: #f5c518; }
.felt { fill: #27563c; }
.band { fill: none; stroke: #e9c46a; stroke-width: 2.5; }
.feather { fill: #d6402b; }

/* The hat hops when the voice cracks into head. */
.hat { transition: translate 160ms cubic-bezier(0.3, 2.2, 0.6, 1), rotate 160ms; }
.head .hat { translate: 0 -8px; rotate: -8deg; }

@keyframes pulse { to { scale: 1.15; opacity: 0.18; } }

@media (prefers-reduced-motion: reduce) {
  .halo { animation: none; }
}
