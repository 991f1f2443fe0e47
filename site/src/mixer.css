.mixer {
  display: grid;
  grid-template-columns: minmax(0, 1fr) 9.2rem minmax(0, 1fr);
  align-items: center;
  gap: 0.45rem 0.9rem;
  min-width: 0;
  margin: 0;
  padding: 0;
  border: 0;
}

h2 {
  color: var(--tone, var(--faded-ink));
  font-size: 1.05rem;
  text-align: center;
}

.jar {
  display: flex;
  align-items: end;
  gap: 0.5rem;
  line-height: 1.2;
}

.glass {
  position: relative;
  flex: none;
  width: 1.9rem;
  height: 2.5rem;
  overflow: hidden;
  border: 1.5px solid #9b8b75;
  border-top: 5px solid #8a5a34;
  border-radius: 5px 5px 8px 8px;
  background: #fff;
}

.level {
  position: absolute;
  inset: auto 0 0;
  background: var(--food);
  transition: height 0.5s;
}

.taking { opacity: 0.4; }

b { display: block; }
small { color: var(--faded-ink); font-size: 0.78rem; white-space: nowrap; }
.left { color: var(--ink); }
.needs::before { content: " · "; }
.short small, .short .left { color: var(--red); font-weight: 700; }

@media (max-width: 34rem) {
  .mixer { grid-template-columns: minmax(0, 1fr) 4.9rem minmax(0, 1fr); column-gap: 0.35rem; }
  .jar { align-items: center; gap: 0.25rem; font-size: 0.8rem; }
  .glass { width: 1rem; }
  .needs { display: block; }
  .needs::before { content: none; }
}
