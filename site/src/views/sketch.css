svg { flex: none; width: 220px; height: 66px }
line, .road { fill: none; stroke: #3b4b5f; stroke-width: 2.5; stroke-linecap: round }
.road { stroke: #e6edf5; stroke-dasharray: 2 6 }
.swept { stroke: var(--clear) }
.traffic { stroke: var(--traffic) }
.used { stroke: #e6edf5; stroke-width: 5 }
.used.swept, .used.traffic { stroke: var(--entered) }
.from { fill: var(--night); stroke: var(--ice); stroke-width: 2 }
.to { fill: var(--ice); stroke: var(--night); stroke-width: 2 }
