.marker {
  display: flex;
  flex: none;
  align-items: center;
  gap: 4px;
  max-width: 86px;
  height: 24px;
  min-height: 0;
  padding: 0 3px 0 8px;
  border: 0;
  border-radius: 12px;
  background: #e6edf5;
  color: var(--night);
  font-size: 0.8rem;
  font-weight: 700;
  pointer-events: auto;
}

.marker span { overflow: hidden; text-overflow: ellipsis; white-space: nowrap }

.marker b {
  flex: none;
  min-width: 18px;
  padding: 0 3px;
  border-radius: 9px;
  background: var(--night);
  color: white;
  line-height: 18px;
}

.marker[aria-pressed="true"] { background: var(--ice); box-shadow: 0 0 14px var(--ice) }

.equipment { gap: 3px; padding: 0 4px; border-radius: 4px; background: var(--doubt); font-size: 0.75rem }
.equipment :global(svg) { flex: none; width: 13px; height: 13px }

@media (prefers-reduced-motion: no-preference) {
  .marker { animation: arrive 0.25s ease-out }
}

@keyframes arrive {
  from { scale: 0.6; opacity: 0 }
}

@media (max-width: 820px) {
  .marker { max-width: 100% }
}
