@import "stet/look";

@palette { color: #27694a; gray: warm }

:root {
  --font-heading: "Iowan Old Style", "Palatino Linotype", Palatino, Georgia, serif;
  --radius: 0.6rem;
  --ink: #263240;
  --paper: light-dark(white, #2a2d2b);
}

/* Each register has one color, wherever it's shown. */
.chest { --voice: #c93f1d; }
.head { --voice: #3558d6; }

body { background: light-dark(#faf4e8, #1b1d1c); }

.page {
  display: grid;
  grid-template: auto minmax(0, 1fr) / minmax(0, 1fr);
  gap: 0.6rem;
  max-width: 105rem;
  height: 100dvh;
  min-height: 34rem;
  margin-inline: auto;
  padding: 0.6rem 1.25rem 1.1rem;
}

.page > header { display: flex; align-items: center; gap: 0.5rem; }

h1 { margin: 0 auto 0 0; font-size: 1.7rem; white-space: nowrap; }
h1 em { color: light-dark(#c93f1d, #ff8a66); }

.lesson {
  display: grid;
  grid-template: "stage aside" minmax(0, 1fr) "controls aside" auto / minmax(0, 1fr) 19.5rem;
  gap: 0.6rem 1.25rem;
  height: 100%;
  margin: 0;
  padding: 0;
}

[role="tab"] { flex-direction: column; gap: 0.15rem; height: auto; padding-block: 0.2rem 0.4rem; }
[role="tab"] small { line-height: 0.875rem; }
[role="tablist"] { overflow-x: auto; scrollbar-width: none; white-space: nowrap; }

@media (max-width: 1100px) {
  .page > header { flex-wrap: wrap; gap: 0 0.5rem; }
  [role="tablist"] { order: 1; width: 100%; }
}

@media (max-width: 820px) {
  .page { height: auto; padding-inline: 0.6rem; }
  h1 { font-size: 1.4rem; }
  .lesson { grid-template: "stage" max(20rem, 56svh) "controls" "aside" / minmax(0, 1fr); }
}

/* A low window, such as a phone on its side. The page fits it, and the panel scrolls by itself. */
@media (min-width: 640px) and (height < 34rem) {
  .page { gap: 4px; height: 100dvh; min-height: 340px; padding: 0 0.5rem 4px; }
  .page > header { flex-wrap: nowrap; }
  h1 { padding-right: 0.5rem; font-size: 1.1rem; }
  [role="tablist"] { order: 0; gap: 0.8rem; width: auto; }
  [role="tab"] { gap: 0; min-height: 0; padding-block: 0.1rem 0.25rem; font-size: 0.85rem; line-height: 1.2; }

  .lesson {
    grid-template-rows: minmax(240px, 1fr) auto;
    grid-template-columns: minmax(0, 1fr) clamp(13.5rem, 32vw, 19.5rem);
    grid-template-areas: "stage aside" "controls aside";
    gap: 4px 0.6rem;
  }
}

/* There's no room for the title beside the tabs, so it's left to screen readers. */
@media (640px <= width <= 820px) and (height < 34rem) {
  h1 { position: absolute; clip-path: inset(50%); }
  [role="tablist"] { flex: 1; }
}
