@import "stet/look";

@palette { color: #7cc7ff; gray: cool }

/* Green is clear, violet is traffic, and red and amber need attention.
   Blue marks the crew that's on the radio. */
:root {
  --font-size: 15px;
  --night: #0a0f16;
  --panel: #111923;
  --rock: #1a2532;
  --edge: #273445;
  --ice: #7cc7ff;
  --clear: #4ade98;
  --entered: #ff7a70;
  --doubt: #ffc35c;
  --traffic: #cdb4ff;
  --unswept: #64768c;
}

@media screen {
  html, body, .page { background: var(--night) }
  dialog { background: var(--panel) }
}

/* Whatever takes the focus is scrolled clear of the signals. */
@media (max-width: 1180px) {
  html { scroll-padding-top: 40dvh }
}

.panel {
  min-width: 0;
  padding: 1rem;
  border: 1px solid var(--edge);
  border-radius: 12px;
  background: var(--panel);
}

.caption {
  margin: 0;
  color: var(--muted-foreground);
  font-size: 0.72rem;
  font-weight: 700;
  letter-spacing: 0.09em;
  text-transform: uppercase;
}

time { font-variant-numeric: tabular-nums }
