.page {
  max-width: 1640px;
  margin: 0 auto;
  padding: 0 1rem 1rem;
}

header {
  display: flex;
  flex-wrap: wrap;
  align-items: center;
  gap: 0.5rem 1rem;
  padding: 0.7rem 0;
}

header > :global(svg) { width: 30px; height: 30px; color: var(--ice) }
hgroup { flex: 1 }
h1 { margin: 0; font-size: 1.1rem; line-height: 1.2 }
hgroup p { margin: 0; color: var(--muted-foreground); font-size: 0.8rem }
.clock { margin-inline-start: 0.5rem; font-size: 1.7rem; font-weight: 700 }
.alert { margin: 0 0 12px }
main > :global([role="tabpanel"]) { margin: 0; padding: 0 }

@media (max-width: 620px) {
  header { gap: 0.25rem 0.6rem }
  hgroup { flex-basis: calc(100% - 9rem) }
  h1 { font-size: 1rem }
  header > :global([role="tablist"]) { order: 1; flex: 1 1 50% }
  header > button { order: 2 }
}

@media print {
  .page { padding: 0 }
  header { display: none }
}
