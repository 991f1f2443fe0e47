.notebook { grid-column: 1 / -1; }
.notebook:focus { outline: none; }

ol {
  display: grid;
  grid-template-columns: repeat(auto-fill, minmax(min(22rem, 100%), 1fr));
  gap: 1rem 1.25rem;
  margin: 0;
  padding: 0;
  list-style: none;
}

li {
  display: grid;
  grid-template-columns: 7rem minmax(0, 1fr);
  align-items: center;
  gap: 0.7rem;
  margin: 0;
}

li > div { display: grid; gap: 0.2rem; }
h3 { color: var(--tone); font-size: 1.1rem; }

.batch {
  padding-left: 0.4rem;
  border-left: 4px solid var(--tone);
  font-size: 0.8rem;
}

.change { color: var(--faded-ink); font-size: 0.85rem; }
button { justify-self: start; }

.basket {
  display: grid;
  place-items: center;
  aspect-ratio: 1;
  border-radius: var(--radius);
  background: var(--cloth);
  color: var(--faded-ink);
  font-size: 2.5rem;
}
