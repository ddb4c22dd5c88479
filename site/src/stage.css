.stage {
  /* How the cliff and all that's on it move when the vowel or the effort changes. */
  --shift: top 130ms ease-out, height 130ms ease-out;

  position: relative;
  container-type: size;
  isolation: isolate;
  overflow: hidden;
  border-radius: 1rem;
  color: var(--ink);
  user-select: none;
  -webkit-user-select: none;
}

.stage:has(.surface:focus-visible) { outline: 2px solid var(--ring); outline-offset: 2px; }

.stage :global(*) { pointer-events: none; }

.stage .surface {
  position: absolute;
  inset: 0;
  width: 100%;
  height: 100%;
  outline: none;
  cursor: crosshair;
  pointer-events: all;
  touch-action: none;
}

.tone, .edge, .crack, .singer, .readout, .notice, .marker, .count { position: absolute; }

.tone { left: 2.2rem; right: 0; border-top: 1px solid #26324018; }
.tone.lit { border-color: #26324066; }

.tone span {
  position: absolute;
  z-index: 1;
  left: -1.95rem;
  translate: 0 -50%;
  padding: 0 0.25rem;
  border-radius: 0.4rem;
  background: #ffffff99;
  font-size: 0.68rem;
  font-weight: 600;
  line-height: 1.4;
}

.tone.lit span { background: var(--ink); color: white; }

.edge {
  inset-inline: 0;
  margin-top: -1px;
  border-top: 2px dashed var(--voice);
  transition: var(--shift);
}

.edge.armed { border-top-style: solid; box-shadow: 0 0 0.6rem 1px var(--voice); }

/* This leaps when its edge slides, so that it never passes over a note. labels.stet has its size. */
.label {
  position: absolute;
  max-width: 8.5rem;
  height: 1.2rem;
  overflow: hidden;
  padding-inline: 0.5rem;
  border-radius: 0 0 0.5rem 0.5rem;
  background: var(--voice);
  color: white;
  font-size: 0.72rem;
  font-weight: 600;
  line-height: 1.2rem;
  white-space: nowrap;
}

.label.above { translate: 0 -100%; border-radius: 0.5rem 0.5rem 0 0; }

polyline {
  fill: none;
  stroke-linecap: round;
  stroke-linejoin: round;
  vector-effect: non-scaling-stroke;
}

.lining { stroke: white; stroke-width: 11; opacity: 0.85; }
.ribbon { stroke: var(--voice); }
.ribbon.chest { stroke-width: 7; }
.ribbon.head { stroke-width: 4; }

.crack {
  width: 2rem;
  aspect-ratio: 1;
  translate: -50% -50%;
  background: #ffd23e;
  clip-path: polygon(50% 0, 61% 28%, 88% 14%, 75% 41%, 100% 54%, 72% 62%, 81% 92%, 55% 74%,
    38% 100%, 35% 70%, 5% 76%, 25% 52%, 3% 30%, 35% 31%);
  animation: burst 0.35s ease-out;
}

.crack.stray { background: var(--ink); }

.singer { z-index: 2; width: clamp(3.2rem, 13cqh, 4.8rem); translate: -50% -50%; }

.marker {
  inset-block: 0;
  width: 3px;
  translate: -50%;
  background: var(--ink);
  box-shadow: 0 0 0 1px white;
  opacity: 0.7;
}

/* No line starts this high, so the count hides no note. */
.count {
  top: 0.5rem;
  left: 2.8rem;
  display: grid;
  place-items: center;
  width: 1.4em;
  height: 1.4em;
  margin: 0;
  border-radius: 50%;
  background: var(--ink);
  color: white;
  font: 700 clamp(1.8rem, 11cqh, 4rem) / 1 var(--font-sans);
}

.readout {
  top: 0.6rem;
  right: 0.6rem;
  margin: 0;
  padding: 0.15rem 0.7rem;
  border-radius: 1rem;
  background: var(--voice);
  color: white;
  font-size: 0.85rem;
  font-weight: 600;
}

.readout.low { top: auto; bottom: 0.6rem; }
.notice ~ .readout.low { bottom: 2rem; }

/* This can come or go during a breath, so it lies over the stage, which it mustn't move. Until a
   call is moved, only its first note is ever this low, so it keeps to the right. */
.notice { right: 0.6rem; bottom: 0.25rem; margin: 0; background: var(--paper); }
.notice.ask { color: var(--foreground); font-size: 0.85rem; }

@keyframes burst { from { scale: 3; rotate: -50deg; } }

@media (prefers-reduced-motion: reduce) {
  .stage { --shift: none; }
  .crack { animation: none; }
}

@media (max-width: 560px), (640px <= width <= 960px) and (height < 34rem) {
  .tone { left: 1.7rem; }
  .tone span { left: -1.6rem; padding: 0 0.15rem; font-size: 0.6rem; }
  .crack { width: 1.4rem; }
  .label { display: none; }
}
