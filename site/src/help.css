.help { width: min(38rem, 100vw - 2rem); max-width: none; }
header { display: flex; align-items: center; justify-content: space-between; }
h2 { margin: 0; font: 700 1.5rem / 1.2 var(--font-heading); }
p { margin: 0.7rem 0 0; color: var(--foreground); }
b { padding: 0 0.4em; border-radius: 1em; background: var(--voice); color: white; }

@media (min-width: 561px) {
  .help :global(dl) { display: block; columns: 2; column-gap: 2rem; margin-top: 1rem; }
  .help :global(dl > *) { break-inside: avoid; }
}
