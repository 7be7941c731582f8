.flag { display: grid; grid-template-columns: auto minmax(0, 1fr); gap: 6px 8px; padding: 8px 10px; border-radius: var(--radius); background: var(--fault-wash); color: var(--fault); font-size: 13px; line-height: 1.35; overflow-wrap: anywhere }
p { margin: 0 }
.remedies { display: flex; flex-wrap: wrap; grid-column: 2; gap: 6px }
.remedies:not(:has(button)) { display: none }
small { grid-column: 2 }
