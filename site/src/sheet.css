/* In a short window, it's the chart that shrinks. */
.tasting-sheet {
  display: grid;
  grid-template: max-content max-content minmax(0, 1fr) max-content / minmax(0, 1fr);
  gap: 0.5rem;
  max-width: 26rem;
  max-height: calc(100dvh - 5.5rem);
  margin-inline: auto;
}

.tasting-sheet h2 { font-size: 1.1rem; text-align: center; }
.copy { width: 100%; height: 100%; }
button { min-height: 2.6rem; }
