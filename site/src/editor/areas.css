.fields, label { display: flex; align-items: center; gap: 8px }
.details { justify-content: space-between; padding-inline: 34px }
label { font-weight: 400 }
.name { flex: 1; min-width: 0; font: 700 16px var(--serif) }
label :global([inputmode]) { width: 4.5em; text-align: right }
