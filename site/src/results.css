.results { display: grid; flex: none; grid-template-columns: minmax(0, 1fr); gap: 0.4rem; padding: 0.7rem 0.6rem 0.4rem; border-radius: 0.9rem; background: var(--paper); }
th, td { height: auto; padding: 0.2rem 0.25rem; font-size: 0.85rem; font-variant-numeric: tabular-nums; text-align: end; }

@media (min-width: 640px) and (height < 34rem) {
  th, td { padding: 0.1rem 0.15rem; font-size: 0.75rem; }
}
