.mixer {
  display: grid;
  flex: 1;
  align-content: space-evenly;
  gap: 0.45rem;
  min-width: 0;
  margin: 0;
  padding: 0;
  border: 0;
}

.shelf {
  display: grid;
  grid-template-columns: minmax(0, 1fr) 8.6rem minmax(0, 1fr);
  align-items: center;
  gap: 0.2rem 0.9rem;
}

h2 {
  color: var(--tone, var(--faded-ink));
  font-size: 1.05rem;
  text-align: center;
}

.jar {
  display: flex;
  align-items: end;
  gap: 0.5rem;
  line-height: 1.2;
}

.glass {
  position: relative;
  flex: none;
  width: 1.9rem;
  height: 2.5rem;
  overflow: hidden;
  border: 1.5px solid #9b8b75;
  border-top: 5px solid #8a5a34;
  border-radius: 5px 5px 8px 8px;
  background: #fff;
}

.level {
  position: absolute;
  inset: auto 0 0;
  background: var(--food);
  transition: height 0.5s;
}

.taking { opacity: 0.4; }

b { display: block; }
small { color: var(--faded-ink); font-size: 0.78rem; white-space: nowrap; }
.left { color: var(--ink); }
.needs::before { content: " · "; }
.short small, .short .left { color: var(--red); font-weight: 700; }

/* On a phone each jar goes above its row, so that the heaps are wide enough for a finger. */
@media (max-width: 34rem) {
  .mixer { gap: 0.3rem; }
  .shelf { grid-template-columns: repeat(2, minmax(0, 1fr)); }
  .pantry { display: none; }
  .jar { grid-area: 1 / 1 / 2 / -1; align-items: center; justify-content: center; }
  .glass { width: 1.1rem; height: 1.4rem; border-top-width: 3px; border-radius: 3px 3px 5px 5px; }
  b { display: inline; margin-right: 0.4rem; }
}
