.alarms, .tools, .paper { max-width: 56rem; margin: 0 auto }
.tools { display: flex; flex-wrap: wrap; align-items: end; gap: 10px; padding: 8px 0 16px }
.tools label { flex: 1 1 9rem }

.paper {
  --background: white;
  padding: clamp(1rem, 5vw, 3rem);
  border-radius: 4px;
  background: white;
  color: #141a22;
  overflow-wrap: break-word;
}

h2 { margin: 0; font-size: 1.6rem }
.period { margin: 4px 0 0; color: var(--muted-foreground) }

h3.caption { margin-top: 1.6rem; padding-bottom: 4px; border-bottom: 2px solid; color: inherit; break-after: avoid }

.findings { display: flex; flex-wrap: wrap; gap: 12px; margin: 1.2rem 0 }
.findings p { flex: 1 1 14rem; margin: 0; padding: 12px; border: 2px solid; color: #b3261e; font-size: 1.15rem; text-align: center }
.findings .clear { color: #116b40 }
.findings .open { border: 6px double; padding: 8px; color: #53309e }

/* The columns are the north tube, the south tube and the passages. */
.sweeps { display: grid; gap: 3px 1rem; margin: 8px 0 0; padding: 0; font-size: 0.9rem; list-style: none }
.sweeps li { margin: 0 }
.sweeps b { display: inline-block; width: 1.6rem }

@media (min-width: 600px) {
  .sweeps { grid: repeat(5, auto) / auto-flow 1fr }
}

.history p { margin: 8px 0 4px; font-weight: 600 }
.history > :global(ul) { margin-inline-start: 1.5rem }

.paper :global(td.wrap) { overflow-wrap: anywhere }
.paper :global(td) { height: auto; padding-block: 5px; vertical-align: top }

.signatures { display: grid; grid-template-columns: 1fr 1fr; gap: 2rem; padding-top: 4rem; break-inside: avoid }
.signatures p { margin: 0; padding-top: 4px; border-top: 1px solid }
.signatures b { display: block }

@media screen {
  .alarms { position: sticky; top: 0; z-index: 3 }
}

@media print {
  .tools { display: none }
  .paper { max-width: none; padding: 0 }
}
