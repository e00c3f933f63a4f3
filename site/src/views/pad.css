.pad { display: grid; gap: 10px; align-content: start; outline: none }
ol { display: grid; gap: 4px; margin: 0; padding-inline-start: 1.3rem }

.caller { display: flex; flex-wrap: wrap; align-items: center; gap: 0 10px; margin: 0; color: var(--ice) }
.caller b { font-size: 1.25rem }
.caller span { color: var(--foreground); font-size: 1rem; font-weight: 400 }

.group { display: grid; grid-template-columns: 6.2rem minmax(0, 1fr) }
.group h3 { line-height: 36px }
.choices { display: flex; flex-wrap: wrap; align-items: center; gap: 6px 8px; min-height: 36px }
.choices > :global(button) { max-width: 100%; white-space: normal; overflow-wrap: anywhere }
form { display: flex; flex-direction: row; gap: 6px; margin: 0 }
form :global(input) { width: 10rem }

.sweep { border-color: #2c7a56; background: #12291f; color: var(--clear) }
.sweep:hover { border-color: var(--clear) }

@media (max-width: 820px) {
  .group { grid-template-columns: minmax(0, 1fr) }
  .group h3 { line-height: 2 }
}
