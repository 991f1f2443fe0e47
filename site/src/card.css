/* The review beside this can be several screens long. */
section { align-self: start; }
section:focus { outline: none; }

.index-card {
  margin: 0.5rem 0.3rem;
  padding: 0.8rem 1.4rem 0.6rem;
  border-radius: 4px;
  background: #fffefa;
  box-shadow: 0 0 0 1px #e6dcc6, 0 8px 16px -6px #4b2f1266;
  color: #27356b;
  font: italic 1.3rem / 2.25rem var(--font-hand);
  rotate: -0.8deg;
}

h2 {
  padding-bottom: 0.3rem;
  border-bottom: 2px solid #e59a93;
  font: inherit;
  font-size: 1.7rem;
  font-weight: 700;
}

ul { margin: 0; padding: 0; list-style: none; }
li { margin: 0; border-bottom: 1px solid #c5dbea; }

.method { padding-block: 0.6rem; font-size: 1.15rem; line-height: 1.5; animation: appear 1s 3s backwards; }

.postscript {
  color: var(--faded-ink);
  font-size: 1rem;
  line-height: 1.5;
  text-align: right;
  animation: appear 1s 3.4s backwards;
}

del { text-decoration: line-through 2px var(--red); }
ins { color: var(--red); font-weight: 700; text-decoration: none; }

/* The lines appear one after another from the left, as if they were being written. */
.written { animation: write 0.9s linear backwards; }
li:nth-child(1) { animation-delay: 0.8s; }
li:nth-child(2) { animation-delay: 1.3s; }
li:nth-child(3) { animation-delay: 1.8s; }
li:nth-child(4) { animation-delay: 2.3s; }

@keyframes write {
  from { clip-path: inset(0 100% 0 0); }
  to { clip-path: inset(0); }
}

@keyframes appear {
  from { opacity: 0; }
}
