.controls { display: grid; grid-template-columns: 5fr 3fr; gap: 0.4rem 1.25rem; }

.keys { display: grid; gap: 0.3rem 0.4rem; align-content: end; }
.vowels { grid-template-columns: repeat(5, minmax(0, 1fr)); }
.efforts { grid-template-columns: repeat(3, minmax(0, 1fr)); }

p { grid-column: 1 / -1; margin: 0; color: var(--muted-foreground); font-size: 0.8rem; }
b { color: var(--foreground); }

button {
  gap: 0.35rem;
  height: 3rem;
  padding: 0 0.3rem;
  border-bottom-width: 3px;
  font-size: 1rem;
  font-weight: 600;
  touch-action: none;
  user-select: none;
  -webkit-user-select: none;
}

button[aria-pressed="true"] { border-color: #c2921a; background: #ffdf80; color: var(--ink); }
button[aria-pressed="true"] kbd { border-color: #c2921a; color: inherit; }

.lips { flex: none; width: 1.5rem; height: 1.5rem; border-radius: 50%; background: #ffcfa3; }

.loudness { flex: none; width: 0.5rem; border-radius: 2px; background: currentColor; opacity: 0.6; }
.soft { height: 0.4rem; }
.easy { height: 0.85rem; }
.belt { height: 1.4rem; }

@media (max-width: 1040px) {
  .lips, .loudness { display: none; }
  button { flex-direction: column; gap: 0; line-height: 1.2; }
}

@media (max-width: 560px) {
  .controls { gap: 0.7rem; }
  .keys { gap: 0.2rem; }
  p, kbd { display: none; }
  button { padding: 0; font-size: 0.9rem; }
}

@media (min-width: 640px) and (height < 34rem) {
  .controls { gap: 0.7rem; }
  .keys { gap: 0.2rem; }
  p { display: none; }
  button { height: 40px; min-height: 0; padding: 0; font-size: 0.9rem; }
}

@media (height < 34rem) and (hover: none) {
  kbd { display: none; }
}
