/* A browser would otherwise scroll the page to follow any of the kitchen's words that shift. */
section.kitchen { gap: 0.45rem; padding-block: 0.7rem; overflow-anchor: none; }

/* These lines keep their room when they're empty, so that nothing moves under the pointer. */
.aunt, .caution, .spared {
  min-height: 1.35rem;
  border-radius: var(--radius);
  line-height: 1.35rem;
  text-align: center;
}

.aunt, .spared { margin-block: -0.3rem; }
.aunt { font-family: var(--font-heading); font-size: 1rem; font-style: italic; }
.spared { color: var(--good-news); }
.aunt:has(b) { background: #e6ebd0; }
.caution:not(:empty) { background: var(--warning-note); color: #8f2c18; }

/* Her name is bold, and so a little wider than its unseen copy. */
.aunt::before { padding-inline: 0.25rem; }

/* The longest notice takes a third line before the forecast takes a second, so both fit in this. */
.outlook { min-height: 4rem; }
.outlook::before { padding: 0.7rem 0.75rem; }
.prospects { display: grid; gap: 0.15rem; }

.notice {
  padding: 0.5rem 0.75rem;
  border-radius: var(--radius);
  background: var(--note);
  text-align: center;
}

.shares {
  display: flex;
  height: 0.9rem;
  overflow: hidden;
  border: 2px solid var(--tin);
  border-radius: 1rem;
}

.shares span { background: var(--light-tone); transition: flex-grow 0.25s; }

.forecast {
  display: flex;
  justify-content: space-between;
  margin: 0;
  padding: 0;
  list-style: none;
}

.forecast li { margin: 0; color: var(--tone); }

footer { display: grid; grid-template-columns: repeat(3, minmax(0, 1fr)); gap: 0.4rem; }
footer button { min-height: 2.4rem; }
footer button:first-child { grid-column: span 2; font-size: 1rem; }

/* A touch screen gets larger words, which would push the last buttons off a phone. */
@media (max-width: 34rem) {
  section.kitchen { gap: 0.35rem; }
  .aunt, .caution, .spared { font-size: 0.8rem; }
  .outlook, footer button { font-size: 0.875rem; }
  footer button { min-height: 2.6rem; padding-inline: 0.2rem; white-space: normal; }
}

/* On the narrowest phones, these borrow the panel's padding to stay on one line. */
@media (max-width: 23rem) {
  .caution, .spared { margin-inline: -0.4rem; }
}
