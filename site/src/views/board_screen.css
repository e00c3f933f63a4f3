.board, .desk, .calls, .reasons { display: grid; gap: 12px }
.board { grid-template: "desk verdicts" auto "desk reasons" 1fr / minmax(0, 1fr) 360px }
.verdicts { grid-area: verdicts }
.desk { grid-area: desk; grid-template-columns: minmax(0, 1fr); align-content: start }
.reasons { grid-area: reasons; grid-template-rows: auto 1fr }
.calls { grid-template-columns: 340px minmax(0, 1fr) }

@media (max-width: 1180px) {
  .board { grid-template: "verdicts" "desk" "reasons" / minmax(0, 1fr) }
}

@media (max-width: 820px) {
  .calls { display: flex; flex-direction: column-reverse }
}
