.board, .desk, .crews, .tunnel, .reasons { display: grid; gap: 12px }
.board { grid-template: "desk status" / minmax(0, 1fr) 360px }
.status-column { grid-area: status; display: flex; flex-direction: column }
.reasons { flex: 1; grid-template-rows: auto 1fr }
.desk { grid-area: desk; grid-template: "tunnel tunnel" "crews ." / 340px minmax(0, 1fr); align-content: start }
.crews { grid-area: crews }
.tunnel { grid-area: tunnel; grid-template-columns: minmax(0, 1fr) }

/* The signals and any alarm stay in sight, however far the board is scrolled. */
.verdicts {
  position: sticky;
  top: 0;
  z-index: 3;
  margin: -6px 0 6px;
  padding: 6px 0;
  background: var(--night);
}

/* Beside the desk, the whole column stays, and a list that's too long for it scrolls by itself.
   The 1rem is the page's padding below it. */
@media screen and (width > 1180px) {
  .status-column { position: sticky; top: 6px; max-height: calc(100dvh - 6px - 1rem) }
  .verdicts { flex: none }
  .reasons { overflow-y: auto }
}

@media (max-width: 1180px) {
  .board { display: flex; flex-direction: column; gap: 0 }
  .status-column { display: contents }
  .reasons { order: 1; margin-top: 12px }
}

@media (max-width: 820px) {
  .desk { grid-template: "crews" "tunnel" / minmax(0, 1fr) }
}

/* Several alarms at once mustn't leave a small screen with no room to log a call. */
@media screen {
  .verdicts { max-height: 75dvh; overflow-y: auto }
}
