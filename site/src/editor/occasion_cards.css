.fields { display: flex; align-items: center; gap: 8px }
.name { flex: 1; min-width: 0; font: 700 16px var(--serif) }
.date, .extent, .refusal { padding-inline: 34px }
.date span { flex: none; width: 4.6em }
.date select:first-of-type { flex: none; width: 4.8em }
.date select:last-of-type { flex: 1; min-width: 0 }
.refusal { margin: 0; color: var(--fault); font-size: 12.5px }
