.stars { display: inline-flex; gap: 0.08em; }
.stars span { display: flex; color: light-dark(#d5cdbd, #50544f); }
.stars .earned { color: #e9a70e; }
.stars :global(svg) { width: 1em; height: 1em; fill: currentColor; }

.report { display: grid; gap: 0.7rem; padding: 0.85rem 1rem 1rem; border-radius: 0.9rem; background: var(--paper); }
.report p, .total { margin: 0; color: var(--muted-foreground); }
.report b, .total b { color: var(--foreground); }

.total { display: flex; align-items: center; justify-content: space-between; }
.total .stars, .total b { font: 700 2.1rem / 1 var(--font-heading); }
.total .earned { animation: pop 0.3s backwards ease-out; }
.total .earned:nth-child(2) { animation-delay: 0.16s; }
.total .earned:nth-child(3) { animation-delay: 0.32s; }

.half { display: grid; grid-template-columns: 1fr auto; gap: 0.25rem; font-size: 0.88rem; }

.bar {
  grid-column: 1 / -1;
  height: 0.4rem;
  border-radius: 1rem;
  background: linear-gradient(to right, var(--primary) var(--filled), #8883 0);
}

@keyframes pop { from { scale: 0; rotate: -90deg; } 70% { scale: 1.3; } }

@media (prefers-reduced-motion: reduce) {
  .total .earned { animation: none; }
}
