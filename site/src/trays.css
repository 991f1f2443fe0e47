.axes text {
  fill: var(--faded-ink);
  text-anchor: middle;
  dominant-baseline: central;
}

.axes .name {
  fill: var(--ink);
  font-size: 14px;
  font-weight: 700;
  letter-spacing: 0.16em;
  text-transform: uppercase;
}

.axes .major { font-size: 17px; font-weight: 700; }
.axes .minor { font-size: 12px; }

.tray rect {
  fill: var(--tin);
  transition: fill 0.7s 0.3s;
}

.tray.lost rect { fill: #cdbfa6; }
.tray.bare rect { fill: #efe4cf; }

.cut {
  stroke: #fff;
  stroke-width: 1.5;
  stroke-dasharray: 4 3;
  opacity: 0.6;
}

.spot {
  fill: var(--light-tone);
  transform-box: fill-box;
  transform-origin: center;
  transition: scale 0.7s;
}

.spot.lost { opacity: 0.28; scale: 0.75; }
.tray.lost .spot { fill: var(--tone); }
.spot.gone { fill: #a8977f; opacity: 0.55; scale: 0.22; }
