section.panel { display: flex; flex-wrap: wrap; align-items: center; gap: 4px; padding: 6px 8px 6px 1rem }
.latest { flex: 1 1 18rem; margin: 0; overflow-wrap: anywhere }
time { margin-inline-end: 6px; color: var(--ice); font-weight: 700 }
