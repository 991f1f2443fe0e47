.choice {
  display: grid;
  gap: 0.1rem;
  padding: 0.7rem 0.9rem;
  border: 1px solid var(--rule);
  border-left: 10px solid var(--fruit);
  border-radius: var(--radius);
  background: #fff;
  text-align: left;
  cursor: pointer;
}

.choice:hover { background: #fbf1da; }

b { font: 700 1.2rem var(--font-heading); }
.terms { color: var(--faded-ink); }
.record { color: var(--good-news); font-weight: 700; }
