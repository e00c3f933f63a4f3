.marker {
  display: flex;
  flex: none;
  flex-wrap: wrap;
  align-items: center;
  justify-content: center;
  gap: 0 4px;
  width: max-content;
  max-width: var(--marker-width);
  height: auto;
  min-height: 24px;
  padding: 2px 3px 2px 6px;
  border: 0;
  border-radius: 12px;
  background: #e6edf5;
  color: var(--night);
  font-size: 0.8rem;
  font-weight: 700;
  pointer-events: auto;
}

/* A long name wraps, since a wider marker would run into its neighbor. */
.marker span {
  flex: 1 1 min-content;
  min-width: 0;
  line-height: 1.1;
  text-align: center;
  white-space: normal;
  overflow-wrap: break-word;
}

.marker b {
  flex: none;
  min-width: 18px;
  padding: 0 3px;
  border-radius: 9px;
  background: var(--night);
  color: white;
  line-height: 18px;
}

.marker[aria-pressed="true"] { background: var(--ice); box-shadow: 0 0 14px var(--ice) }

.equipment { gap: 0 3px; padding: 2px 4px; border-radius: 4px; background: var(--doubt); font-size: 0.75rem }
.equipment :global(svg) { flex: none; width: 13px; height: 13px }

@media (prefers-reduced-motion: no-preference) {
  .marker { animation: arrive 0.25s ease-out }
}

@keyframes arrive {
  from { scale: 0.6; opacity: 0 }
}
