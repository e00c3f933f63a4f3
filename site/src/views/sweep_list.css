ul { margin: 0; padding: 0; columns: 13rem; font-size: 0.9rem; list-style: none }
li { margin: 0 0 3px; break-inside: avoid; overflow-wrap: anywhere }
b { display: inline-block; width: 1.6rem }
strong { display: block; font-weight: 400 }
