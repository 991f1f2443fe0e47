header {
  display: flex;
  flex-wrap: wrap;
  align-items: baseline;
  justify-content: space-between;
  gap: 0.25rem 1rem;
}

h2 strong {
  font-size: 1.5em;
  font-variant-numeric: lining-nums;
}

svg {
  display: block;
  width: 100%;
  user-select: none;
}

.axes text {
  fill: var(--faded-ink);
  text-anchor: middle;
  dominant-baseline: central;
}

.axes .name {
  fill: var(--ink);
  font-size: 14px;
  font-weight: 700;
  letter-spacing: 0.16em;
  text-transform: uppercase;
}

.axes .major { font-size: 17px; font-weight: 700; }
.axes .minor { font-size: 12px; }

.tray rect {
  fill: var(--tin);
  transition: fill 0.7s 0.3s;
}

.tray.bare rect { fill: #efe4cf; }

.cut {
  stroke: #fff;
  stroke-width: 1.5;
  stroke-dasharray: 4 3;
  opacity: 0.6;
}

.spot {
  fill: var(--light-tone);
  transform-box: fill-box;
  transform-origin: center;
  transition: scale 0.7s;
}

.spot.gone { fill: #a8977f; opacity: 0.55; scale: 0.22; }
