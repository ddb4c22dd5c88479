.results { display: grid; flex: none; gap: 0.4rem; padding: 0.7rem 0.6rem 0.4rem; border-radius: 0.9rem; background: var(--paper); }
.results :global(:is(th, td)) { height: auto; padding: 0.2rem 0.25rem; font-size: min(0.85rem, 2vw + 0.3rem); }
