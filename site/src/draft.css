.amounts {
  display: grid;
  grid-template-columns: auto minmax(0, 18rem);
  align-items: center;
  justify-content: center;
  gap: 0.5rem 1rem;
}

.shortlist { display: grid; gap: 0.3rem; }
.shortlist [aria-pressed="true"] { box-shadow: inset 0 0 0 2px var(--ink); font-weight: 700; }

.odds {
  padding: 0.55rem 0.75rem;
  border-radius: var(--radius);
  background: var(--note);
  text-align: center;
}

.odds.impossible { background: var(--warning-note); color: var(--red); }

footer {
  display: flex;
  justify-content: end;
  gap: 0.5rem;
  padding-top: 1rem;
  border-top: 1px solid var(--rule);
}

@media (max-width: 34rem) {
  footer { display: grid; grid-template-columns: repeat(2, minmax(0, 1fr)); }
}
