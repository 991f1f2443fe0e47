.scene {
  margin: 0;
  overflow: hidden;
  border-radius: 10px;
  background: #6d4326;
}

svg { display: block; width: 100%; }

figcaption {
  min-height: 2.6rem;
  margin: 0;
  padding: 0.3rem 0.75rem;
  color: #fff6e2;
  font: italic 1.15rem / 1.25 var(--font-heading);
  text-align: center;
}

figcaption p { padding-inline: inherit; }

@media (max-width: 34rem) {
  figcaption { font-size: 1.05rem; }
}

.wall { fill: #dfe3c8; }
.stripe { fill: #d5dbbb; }
.tabletop { fill: #c8955c; }
.sky { fill: #cfe6f0; }
.sun { fill: #fbe08a; }
.hill { fill: #9dbb7a; }
.sash { fill: none; stroke: #fffaf0; stroke-width: 5; stroke-linecap: round; }

.mount { fill: #e9d6b0; }
.gilt { fill: none; stroke: #b5893c; stroke-width: 5; }
.cord { fill: none; stroke: #6b4a2b; stroke-width: 1.1; stroke-linecap: round; }
.dress { fill: #8c6a4d; }
.bun { fill: #fbf7ee; stroke: #c9b792; }
.face { fill: #e6bd96; }

.shadow { fill: #0003; }
.glaze { fill: var(--tone); }
.band { fill: #fffaf0; }
.crust { stroke: #8a5526; stroke-width: 1.2; }
.morsel { fill: var(--fruit); stroke: #5a321f80; }
.baked { animation: rise 0.5s ease-out; }

.heap {
  fill: var(--food);
  stroke: #6b4a2b99;
  vector-effect: non-scaling-stroke;
  transition: scale 0.3s;
}

.steam {
  fill: none;
  stroke: #fff;
  stroke-width: 3.5;
  stroke-linecap: round;
  animation: waft 1.6s ease-in-out infinite alternate;
}

.steam:nth-child(2) { animation-delay: -1s; }

@keyframes rise {
  from { translate: 0 14px; opacity: 0; }
}

@keyframes waft {
  from { opacity: 0.9; }
  to { opacity: 0.25; translate: 0 -6px; }
}
