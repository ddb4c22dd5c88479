@import "stet/look";

@palette { color: #27694a; gray: warm }

:root {
  --font-heading: "Iowan Old Style", "Palatino Linotype", Palatino, Georgia, serif;
  --radius: 0.6rem;
  --ink: #263240;
}

/* Each register has one color, wherever it's shown. */
.chest { --voice: #c93f1d; }
.head { --voice: #3558d6; }

body { background: light-dark(#faf4e8, #1b1d1c); }

.page {
  display: grid;
  grid-template: "header header" auto "main aside" minmax(0, 1fr) / minmax(0, 1fr) 19.5rem;
  gap: 0.75rem 1.25rem;
  max-width: 105rem;
  height: 100dvh;
  min-height: 34rem;
  margin-inline: auto;
  padding: 0.75rem 1.25rem 1.1rem;
}

.page > header { grid-area: header; display: flex; align-items: center; gap: 0.5rem; }

.page > main {
  grid-area: main;
  display: grid;
  grid-template: minmax(0, 1fr) auto / minmax(0, 1fr);
  gap: 0.6rem;
}

h1 { margin: 0 auto 0 0; font-size: 1.7rem; white-space: nowrap; }
h1 em { color: light-dark(#c93f1d, #ff8a66); }
