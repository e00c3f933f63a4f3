.signals { display: grid; grid-template-columns: 1fr 1fr; gap: 12px }
.signals .badge { grid-column: span 2; justify-content: center; width: auto }

.signal {
  --lamp: var(--entered);
  display: grid;
  grid-template-columns: auto 1fr;
  align-items: center;
  gap: 0 10px;
  padding: 12px;
  white-space: nowrap;
}

.signal.clear { --lamp: var(--clear); border-color: var(--clear); background: #0f2a1f }
.signal.open { --lamp: var(--traffic); border-color: var(--traffic); background: #2b1f4d }
.signal.open strong { font-size: 1rem; white-space: normal }
.signal > :global(button) { grid-column: span 2; margin-top: 6px }

.signal > :global(svg) {
  grid-row: span 2;
  width: 42px;
  height: 42px;
  padding: 4px;
  border-radius: 8px;
  background: black;
  box-shadow: inset 0 0 12px -4px var(--lamp);
  color: var(--lamp);
  stroke-width: 3.5;
}

.signal strong { color: var(--lamp); font-size: 1.2rem; line-height: 1.1 }
.signal small { grid-column: span 2; margin-top: 6px; color: var(--muted-foreground); white-space: normal }

.counts { display: grid; grid-template-columns: repeat(4, 1fr); gap: 0; margin: 0; text-align: center }
.counts div { display: flex; flex-direction: column-reverse }
.counts dt { color: var(--muted-foreground); font-size: 0.78rem; font-weight: 400 }
.counts dd { margin: 0; font-size: 1.6rem; font-weight: 700; line-height: 1.15 }

p { margin: 0.6rem 0 0 }
.blockers { margin: 0.4rem 0 0; padding: 0; list-style: none }
li { display: flex; align-items: center; gap: 12px; margin: 0; padding: 7px 0; line-height: 1.3 }
li + li { border-top: 1px solid var(--border) }
li > :global(svg) { flex: none; width: 18px; height: 18px }
li div { display: grid; flex: 1; overflow-wrap: anywhere }
li small { color: var(--muted-foreground) }

.tubes {
  padding: 1px 7px;
  border: 1px solid var(--border);
  border-radius: 10px;
  color: var(--muted-foreground);
  font-size: 0.75rem;
}

/* Here the signals hang over the board as it scrolls, so they're kept low. */
@media screen and (max-width: 1180px) {
  .signals { gap: 6px }
  .signal { gap: 0 6px; padding: 6px 8px }
  .signal > :global(svg) { width: 30px; height: 30px }
  .signal small, .signal > :global(button) { margin-top: 2px }
}

@media screen and (min-width: 621px) and (max-width: 1180px) {
  .signal { grid-template-columns: auto 1fr auto }
  .signal > :global(svg) { grid-row: span 3 }
  .signal small { grid-column: 2 }
  .signal > :global(button) { grid-area: 1 / 3 / span 3 }
}
