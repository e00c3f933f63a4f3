section.panel {
  display: flex;
  flex-wrap: wrap;
  align-items: center;
  gap: 8px 16px;
  min-height: 68px;
  margin-bottom: 12px;
  padding: 8px 1rem;
  border-color: #2f5a80;
  background: linear-gradient(100deg, #132a42, var(--panel));
}

section > :global(svg) { width: 26px; height: 26px; color: var(--ice) }
.call { flex: 100 1 22rem }
p { margin: 0 }
.words { font-size: 1.15rem; font-weight: 700; line-height: 1.3 }
.tip { font-size: 0.9rem }
.tip:not(.warning), small { color: #a9bdd2 }
.progress { display: grid; flex: 1 1 10rem; text-align: center }

@media (max-width: 820px) {
  section > :global(svg) { display: none }
  .words { font-size: 1rem }
}
