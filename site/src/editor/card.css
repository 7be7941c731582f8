.slip { flex: 1; min-width: 0; outline: none; scroll-margin: 12px }
.top { display: flex; align-items: start; gap: 2px; margin-right: -4px }
.opener { display: grid; flex: 1; grid-template-columns: auto minmax(0, 1fr) auto; align-items: center; gap: 3px 8px; padding: 2px 0; text-align: left; overflow-wrap: anywhere }
.opener:hover { background: none }
.opener b { font: 700 16px var(--serif) }
.opener .aside { grid-column: 2 / -1 }
