.hand-back { width: min(36rem, 100vw - 1rem); max-width: none }
h2 { outline: none }
form { margin-top: 1rem }
h3.caption { margin: 1rem 0 0.4rem }
.on-site { margin: 0; padding: 0; font-size: 0.9rem; list-style: none }
.on-site li { margin: 0 0 3px; overflow-wrap: anywhere }
