.plan {
  overflow: hidden;
  border: 1px solid var(--edge);
  border-radius: 12px;
  background: var(--rock);
}

/* Across the tunnel are a margin, the north tube, the passages, the south tube and a margin. */
.grid {
  display: grid;
  grid-template-columns: 92px repeat(4, minmax(0, 1fr) 54px) minmax(0, 1fr) 92px;
  grid-template-rows: minmax(58px, auto) 50px minmax(98px, auto) 50px minmax(58px, auto);
  margin-top: -16px;
  padding: 0 14px 4px;
}

.grid > * { grid-area: var(--across) / var(--track) }
.north { --across: 2 }
.between, .doors { --across: 3 }
.south { --across: 4 }

.grid > .bore {
  grid-area: var(--across) / 2 / auto / -2;
  background: #070b11;
  box-shadow: 0 0 0 2px #33445a;
}

.grid > .bore.open { background: #2b1f4d; box-shadow: 0 0 0 2px var(--traffic) }

.place, .doors {
  display: flex;
  flex-direction: column;
  align-items: center;
  justify-content: center;
  gap: 0;
  height: auto;
  min-width: 0;
  min-height: 0;
  padding: 0;
  line-height: 1.15;
  white-space: normal;
}

.place:hover { border-color: var(--ice) }
.place small, .doors small { color: inherit; font-size: 0.72rem; font-weight: 400 }

.grid > .portal {
  z-index: 1;
  grid-row: 2 / 5;
  margin: -2px 0;
  padding: 18px 16px;
  border: 2px solid #33445a;
  border-radius: 46px 46px 8px 8px;
  background: #121c29;
  font-size: 0.8rem;
  font-weight: 700;
}

.junction {
  place-self: center;
  width: 42px;
  height: 42px;
  border: 1px solid transparent;
  border-radius: 50%;
  background: radial-gradient(circle, #b4c4d6 0 4px, #1c2939 5px 13px, transparent 14px);
}

.section {
  margin: 4px 0;
  border: 1px solid var(--tone);
  border-radius: 6px;
  background: color-mix(in srgb, var(--tone) 18%, #070b11);
  color: var(--tone);
  transition: background-color 0.5s, box-shadow 0.5s;
}

.section.between { margin: 4px 0; padding: 0 4px }
.unswept, .lapsed { --tone: var(--unswept); border-style: dashed; background: #0b1119; color: #a3b2c4 }
.holds { --tone: var(--clear); box-shadow: 0 0 16px -4px var(--clear) }
.entered { --tone: var(--entered); background: #a3271f; color: white }

.in-doubt {
  --tone: var(--doubt);
  background: repeating-linear-gradient(135deg, #4a3610 0 7px, #1c160b 7px 14px);
}

/* An open tube is one unbroken road, with no boxes for its sections. */
.section.in-traffic {
  --tone: var(--traffic);
  flex-flow: row wrap;
  align-content: center;
  gap: 0 5px;
  border-color: transparent;
  background: none;
  box-shadow: none;
}

.section.in-traffic:hover { border-color: var(--ice) }
.section.in-traffic small { flex-basis: 100% }

.place.current { box-shadow: 0 0 0 2px var(--ice) }

.doors {
  flex-direction: row;
  gap: 3px;
  place-self: start;
  width: 58px;
  height: 34px;
  margin: 5px 3px;
  border-color: transparent;
  background: none;
  box-shadow: none;
  color: #a3b2c4;
}

.doors:hover { border-color: var(--ice) }
.doors[aria-pressed="true"] { background: var(--doubt); color: var(--night) }

.margin { z-index: 2; display: flex; flex-direction: column; align-items: center; gap: 3px; min-width: 0 }
.margin { --marker-width: 100% }
.margin.north, .margin.outside { --across: 1; justify-content: end; padding-bottom: 6px }
.margin.south { --across: 5; padding-top: 6px }

.margin.between:not(.outside) {
  grid-column: calc(var(--track) - 1);
  position: relative;
  place-self: end;
  align-items: end;
  max-width: 100%;
  margin-top: 38px;
  padding: 4px;
}

@media (min-width: 821px) {
  .margin.roomy { --marker-width: 106px }
}

/* A marker between two passages points at the one that it's in. */
.margin.between:not(.outside)::after {
  content: "";
  position: absolute;
  inset: auto -8px 10px auto;
  border: 6px solid transparent;
  border-left-color: #e6edf5;
}

@media (max-width: 820px) {
  .grid {
    grid-template-columns: minmax(0, 1fr) 54px 64px 54px minmax(0, 1fr);
    grid-template-rows: auto repeat(4, minmax(68px, auto) 54px) minmax(68px, auto) auto;
    margin-top: 0;
    padding: 8px 2px 14px;
  }

  .grid > * { grid-area: var(--track) / var(--across) }
  .grid > .bore { grid-area: 2 / var(--across) / -2 }

  .grid > .portal {
    grid-area: var(--track) / 2 / auto / 5;
    margin: 0 -2px;
    padding: 14px;
    border-radius: 10px;
  }

  .section, .section.between { margin: 0 3px }
  .doors { place-self: start center }
  .margin.north, .margin.outside { justify-content: center; align-items: end; padding: 2px 5px 2px 0 }
  .margin.south { justify-content: center; align-items: start; padding: 2px 0 2px 5px }

  .margin.between:not(.outside) {
    grid-area: calc(var(--track) - 1) / 3;
    place-self: end stretch;
    align-items: center;
    padding-inline: 2px;
  }

  .margin.between:not(.outside)::after { inset: auto auto -8px; rotate: 90deg }
}
