ol { display: grid; gap: 2px; margin: 0; padding: 0; list-style: none; }
li { margin: 0; }

li button {
  display: grid;
  grid-template-columns: 4.8rem minmax(0, 1fr) 2.4rem 5.6rem 4.6rem;
  align-items: center;
  gap: 0.5rem;
  width: 100%;
  padding: 0.3rem 0.5rem;
  border-radius: 8px;
  cursor: pointer;
}

li button:hover, li [aria-pressed="true"] { background: var(--button-face); }

.track { height: 0.9rem; border-radius: 1rem; background: #3827191a; }

.fill {
  display: block;
  height: 100%;
  border-radius: inherit;
  background: #8a4b22;
  transform-origin: left;
  animation: grow 0.9s ease-out;
}

.percent, .change, .cost { text-align: right; white-space: nowrap; }
.change, .cost { color: var(--faded-ink); font-size: 0.85rem; }

.close-up {
  display: grid;
  flex: 1;
  grid-template-columns: minmax(0, 2fr) minmax(0, 1fr);
  align-items: center;
  gap: 0.8rem;
  padding-top: 0.6rem;
  border-top: 1px solid var(--rule);
}

.hers { fill: none; stroke: #5fd36f; stroke-width: 6; }
.account { display: grid; gap: 0.7rem; font-size: 0.85rem; }
h3 { font-size: 1.2rem; }

.batch { display: grid; padding-left: 0.5rem; border-left: 4px solid var(--tone); }
.batch b { color: var(--tone); }
.distance { color: var(--faded-ink); }

.offer {
  display: grid;
  grid-column: 1 / -1;
  gap: 0.25rem;
  padding: 0.55rem 0.75rem;
  border-radius: var(--radius);
  background: var(--note);
  font-size: 0.85rem;
}

@keyframes grow {
  from { scale: 0 1; }
}

@media (max-width: 34rem) {
  .close-up { grid-template-columns: minmax(0, 1fr); }

  /* The bar gets a line of its own, under its figures. */
  li button { grid-template-columns: minmax(0, 1fr) 2.4rem 5.6rem 4.6rem; gap: 0.1rem 0.4rem; }
  .track { grid-area: 2 / 1 / 3 / -1; height: 0.6rem; }
}
