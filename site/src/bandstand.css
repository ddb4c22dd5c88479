.choices { display: grid; flex: none; grid-template-columns: repeat(3, minmax(0, 1fr)); gap: 0.3rem; }
.choices + .choices { margin-top: -0.3rem; }

.choices button {
  flex-direction: column;
  gap: 0.15rem;
  height: 2.75rem;
  min-height: 0;
  padding: 0;
  font-size: 0.85rem;
  line-height: 1.2;
}

.choices [aria-pressed="true"] {
  border-color: var(--primary);
  background: color-mix(in srgb, var(--primary) 22%, var(--paper));
}

.start { flex: none; height: 2.6rem; }
