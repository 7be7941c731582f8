.editor { display: flex; flex-direction: column; height: 100%; background: var(--muted) }
.editor :global([role=tablist]) { flex: none; flex-wrap: wrap; gap: 0 12px; margin: 0; padding-inline: 12px; background: var(--background) }
.part { display: grid; grid-template-columns: minmax(0, 1fr); flex: 1; align-content: start; gap: 10px; min-height: 0; margin: 0; padding: 12px; overflow: auto }
.tally { min-width: 17px; border-radius: 9px; background: var(--fault); color: var(--background); font-size: 11px; font-weight: 700; line-height: 17px; text-align: center }
