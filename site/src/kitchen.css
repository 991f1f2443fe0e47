/* Her line keeps its room when it's empty, so that nothing moves under the pointer as it goes. */
.aunt {
  min-height: 1.5rem;
  margin-block: -0.3rem;
  border-radius: var(--radius);
  font: italic 1rem / 1.5rem var(--font-heading);
  text-align: center;
}

.aunt:has(b) { background: #e6ebd0; }

.outlook {
  display: grid;
  align-content: center;
  gap: 0.3rem;
  min-height: 2.9rem;
}

.notice {
  padding: 0.55rem 0.75rem;
  border-radius: var(--radius);
  background: #f7ecd4;
  text-align: center;
}

.shares {
  display: flex;
  height: 0.9rem;
  overflow: hidden;
  border: 2px solid var(--tin);
  border-radius: 1rem;
}

.shares span { background: var(--light-tone); transition: flex-grow 0.25s; }

.forecast {
  display: flex;
  justify-content: space-between;
  margin: 0;
  padding: 0;
  list-style: none;
}

.forecast li { margin: 0; color: var(--tone); }

footer { display: flex; flex-wrap: wrap; gap: 0.5rem; }
footer button { min-height: 2.6rem; }
footer .primary { flex: 1; font-size: 1rem; }

@media (max-width: 34rem) {
  .aunt { font-size: 0.8rem; }
  footer button { flex: 1; }
  footer button:first-child { flex-basis: 100%; }
}
