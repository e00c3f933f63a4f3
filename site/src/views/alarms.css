.alarm {
  display: grid;
  grid-template-columns: auto minmax(0, 1fr);
  align-items: center;
  gap: 2px 10px;
  margin-bottom: 8px;
  padding: 8px 12px;
  border: 2px dashed var(--entered);
  border-radius: 12px;
  background: #3a1512;
  color: white;
  overflow-wrap: anywhere;
  print-color-adjust: exact;
}

.real { border: 2px solid white; background: #c4170c }
.alarm > :global(svg) { width: 26px; height: 26px }
h2 { margin: 0; color: inherit; font-size: 1.15rem; line-height: 1.2 }
p { grid-column: span 2; margin: 0; line-height: 1.3 }

@media screen {
  p { max-height: max(16dvh, 2.6em); overflow-y: auto }
}

@media (max-width: 820px) {
  .alarm { margin-bottom: 6px; padding: 5px 10px }
  .alarm > :global(svg) { width: 20px; height: 20px }
  h2 { font-size: 1.05rem }
  p { font-size: 0.9rem }
}
