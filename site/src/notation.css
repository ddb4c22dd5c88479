.route, ol { position: absolute; inset: 0; width: 100%; height: 100%; margin: 0; padding: 0; }

/* The route lies under the ribbon, and the notes lie over it. */
.route { z-index: -1; }

.route polyline {
  fill: none;
  stroke: var(--ink);
  stroke-width: 2.5;
  stroke-dasharray: 0.1 7;
  stroke-linecap: round;
  vector-effect: non-scaling-stroke;
}

li {
  position: absolute;
  display: grid;
  place-items: center;
  margin: 0;
  translate: -50% -50%;
  border: 2px solid var(--voice);
  border-radius: 2rem;
  background: white;
  box-shadow: 0 2px 6px #26324044;
  color: var(--voice);
  transition: background 120ms;
}

/* labels.stet has this height too. */
.note {
  translate: 0 -50%;
  height: max(1.4rem, 5.6cqh);
  font: italic clamp(0.8rem, 2.4cqw, 1.25rem) / 1 var(--font-heading);
}

.sign {
  width: clamp(1.3rem, 3.6cqw, 2rem);
  aspect-ratio: 1;
  border-color: var(--ink);
  color: var(--ink);
}

.sign :global(svg) { width: 62%; height: 62%; fill: #ffd23e; }

.hints { position: absolute; top: calc(100% + 0.35rem); display: flex; gap: 0.2rem; }

.hint {
  padding: 0.15rem 0.4rem;
  border-radius: 0.35rem;
  background: #ffdf80;
  box-shadow: 0 2px 0 #c2921a;
  color: var(--ink);
  font: 0.78rem / 1.1 var(--font-sans);
  white-space: nowrap;
}

.cap { font-weight: 800; }

li.hit, li.near { background: var(--voice); color: white; }
.sign.hit { border-color: white; }

.mark {
  position: absolute;
  top: -0.6rem;
  right: -0.5rem;
  display: grid;
  place-items: center;
  width: 1.2rem;
  aspect-ratio: 1;
  border: 1.5px solid white;
  border-radius: 50%;
  color: white;
  font: 700 0.7rem / 1 var(--font-sans);
}

.mark.hit { background: #1d7a46; }
.mark.near { background: #a36a00; }
.mark.missed { background: var(--ink); }

/* On a narrow note this hangs to the left, clear of the mark. */
.slip {
  position: absolute;
  bottom: calc(100% + 0.2rem);
  left: min(-2px, 100% - 3.8em);
  padding: 0.1rem 0.3rem;
  border-radius: 0.35rem;
  background: var(--ink);
  color: white;
  font: 600 clamp(0.6rem, 1.8cqw, 0.78rem) / 1.1 var(--font-sans);
}

/* A phone has no keys, and a syllable already shows its vowel. */
@media (max-width: 560px), (height < 34rem) and (hover: none) {
  .cap, .hint.vowel { display: none; }
  .mark { top: -0.65rem; right: -0.4rem; width: 0.9rem; border-width: 1px; font-size: 0.5rem; }
}
