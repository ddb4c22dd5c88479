.landscape {
  position: absolute;
  inset: 0;
  z-index: -2;
  background: linear-gradient(#7db9e8, #c4e2f5 28%, #fdeed8 60%);
}

.landscape > *, .cliff > * { position: absolute; }

.peaks, .cliff, .meadow { width: 100%; transition: var(--shift); }

.sun {
  top: 7%;
  left: 33%;
  width: 3.5rem;
  aspect-ratio: 1;
  border-radius: 50%;
  background: #fffbe8;
  box-shadow: 0 0 3rem 1.5rem #fff6d0aa;
}

.peaks { top: var(--top); height: min(34cqh, 30cqw); translate: 0 -99.5%; overflow: visible; }
.far { fill: #a9c8e6; }
.lit { fill: #f7fbff; }
.shaded { fill: #d2e1f3; }

.cliff { top: var(--top); height: calc(var(--foot) - var(--top)); }
.rock, .snow { min-width: 44rem; }
.rock { width: 100%; height: 101%; }
.shade-0 { fill: #a3969a; }
.shade-1 { fill: #92868f; }
.shade-2 { fill: #837985; }
.shade-3 { fill: #746c7b; }
.snow { width: 100%; height: 1.1rem; fill: #f7fbff; }
.goat { right: 3%; bottom: 100%; width: 2.2rem; fill: #7a6257; }
.horn { fill: none; stroke: #4d3d36; stroke-width: 2.5; stroke-linecap: round; }

.meadow { top: var(--foot); height: 100%; background: #b5d486; }
.meadow svg { width: 100%; height: 100%; }
.hill-1 { fill: #a5cb77; }
.hill-2 { fill: #94c06b; }
.hill-3 { fill: #82b361; }
.fir { fill: #4f8a58; }
.wall { fill: #f6ead2; }
.timber { fill: none; stroke: #8a4b32; stroke-width: 4; stroke-linecap: round; }
.door { fill: #8a4b32; }

.evening { background: linear-gradient(#6f6bb8, #e9a0b4 24%, #ffd9a3 50%); }
.evening .sun { top: 17%; left: 42%; background: #fff1c2; box-shadow: 0 0 4rem 2.5rem #ffd58acc; }
.evening .far { fill: #ab8fc2; }
.evening .lit, .evening .snow { fill: #ffe9e0; }
.evening .shaded { fill: #dcbcd6; }
.evening .meadow { filter: sepia(0.3) saturate(1.2) brightness(0.92); }
