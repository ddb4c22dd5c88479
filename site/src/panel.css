aside {
  grid-area: aside;
  display: flex;
  flex-direction: column;
  gap: 0.9rem;
  overflow-y: auto;
  /* This leaves room for a focus ring inside the box that scrolls. */
  margin: -4px;
  padding: 4px;
}

header { display: flex; align-items: center; gap: 0.5rem; }
.portrait { flex: none; width: 5rem; margin-block: -0.4rem; }
hgroup p { margin: 0; color: var(--muted-foreground); font-size: 0.85rem; }
h2 { margin: 0; font: 700 1.6rem / 1.2 var(--font-heading); }

.speech {
  position: relative;
  flex: none;
  align-content: center;
  /* There's room for the longest speech, so that the buttons below it stay put. */
  min-height: calc(5lh + 1.7rem);
  margin: 0;
  padding: 0.85rem 1rem;
  border-radius: 0.9rem;
  background: var(--paper);
  font: 1.08rem / 1.4 var(--font-heading);
}

.speech::before {
  content: "";
  position: absolute;
  top: -0.4rem;
  left: 2rem;
  width: 1rem;
  aspect-ratio: 1;
  rotate: 45deg;
  background: inherit;
}

.actions { display: grid; grid-template-columns: 1fr 1fr; gap: 0.5rem; }
.actions button { height: 2.6rem; padding-inline: 0.4rem; }
.actions label { align-self: center; white-space: nowrap; }

/* The caption has its room even when it's empty, so that the buttons stay under the finger. */
.moves { display: grid; grid-template-columns: auto minmax(0, 1fr) auto; gap: 0.3rem; align-items: center; margin-top: -0.3rem; }
.moves button { height: 2.25rem; min-height: 0; padding-inline: 0.6rem; touch-action: manipulation; }
.moves p { margin: 0; font-size: 0.88rem; font-weight: 600; line-height: 1.1; text-align: center; }

.tip { margin: 0; color: var(--muted-foreground); text-align: center; }

.how { display: grid; gap: 0.5rem; margin: 0.3rem 0 0; padding-left: 1.4rem; color: var(--muted-foreground); }
.how b { color: var(--foreground); }
.how :global(svg) { fill: #ffd23e; color: var(--foreground); }

/* Where there's little room, what's needed after each try comes first. */
@media (max-width: 820px), (height < 34rem) {
  aside { gap: 0.6rem; }
  header { order: 1; margin-top: 0.4rem; }
  .speech, .how { order: 2; }
  .speech { min-height: 0; }
}

@media (max-width: 820px) {
  /* A panel that shrank as a breath began would pull the page back, and the stage from under the
     finger. With a whole screen below the stage, that can't happen while any of it shows. */
  aside { min-height: 100vh; overflow-y: visible; }
}

/* In a low window it's beside the stage again, and narrower. */
@media (min-width: 640px) and (height < 34rem) {
  aside { min-height: 0; overflow-y: auto; }
  .portrait { width: 3.5rem; }
  h2 { font-size: 1.25rem; }
  .speech { font-size: 0.95rem; }
  .actions { display: flex; flex-wrap: wrap; }
  .actions button { flex: 1; }
  .moves :global(svg) { display: none; }
}
