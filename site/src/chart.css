h2 strong {
  font-size: 1.5em;
  font-variant-numeric: lining-nums;
}

svg {
  display: block;
  width: 100%;
  user-select: none;
}

.board { position: relative; }

.pin, .probe {
  position: absolute;
  aspect-ratio: 1;
  border-radius: 50%;
  translate: -50% -50%;
}

.probe {
  border: 2px solid #fff;
  box-shadow: 0 0 0 1px var(--tin);
  pointer-events: none;
}

.pin {
  border: 3.5px solid var(--tone);
  box-shadow: 0 0 0 2px #fff, 0 2px 6px 2px #0007;
  cursor: grab;
  touch-action: none;
  transition: left 0.15s, top 0.15s;
}

/* This makes a small ring easier to take hold of. */
.pin::before {
  content: "";
  position: absolute;
  inset: -8px;
  border-radius: 50%;
}

.pin.held { cursor: grabbing; scale: 1.2; }

/* When both bowls hold the same batch, the blue ring shows around the red. */
.pin.blue.under { scale: 1.45; }

.reading {
  min-height: 2.6rem;
  color: var(--faded-ink);
  text-align: center;
}

.reading p { text-wrap: balance; }
