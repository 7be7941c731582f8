.findings { display: flex; flex-wrap: wrap; align-content: start; gap: 8px 14px }

h2, h3, p, ul { margin: 0 }

.dial { display: grid; align-content: start; gap: 3px; width: 14rem }
h2 { font: 16px / 1.1 var(--serif); white-space: nowrap }
h2 b { font-size: 28px; font-variant-numeric: lining-nums tabular-nums }
.dial p { color: var(--muted-foreground); font-size: 12.5px }
/* There's room for the occasions on any date, so that the steps stay under the pointer. */
.dial .date { min-height: 2.5em; color: var(--foreground); line-height: 1.25; overflow-wrap: anywhere }
.steps { display: flex; gap: 4px; margin-top: 3px }

.report { display: grid; flex: 1 1 18rem; align-content: start; gap: 6px; overflow-wrap: anywhere }

.areas { display: grid; grid-template-columns: repeat(auto-fit, minmax(8rem, 1fr)); gap: 6px; padding: 0; list-style: none }
.areas li { min-height: 3.6rem; margin: 0; padding: 4px 8px; border: 1px solid var(--border); border-radius: var(--radius); font-size: 12.5px; line-height: 1.25 }
.areas .role-restricts { background: repeating-linear-gradient(-45deg, transparent 0 5px, color-mix(in srgb, var(--wash) 55%, transparent) 0 10px) }
h3 { display: flex; justify-content: space-between; gap: 6px; font-size: 13px; line-height: 1.35 }
h3 span { flex: none; color: var(--tone) }
em { color: var(--restricts) }

.citations { display: flex; flex-wrap: wrap; gap: 3px }
.citations button { display: block; width: auto; padding: 1px 6px; border-radius: 4px; background: var(--wash); color: var(--tone); font-size: 11.5px; line-height: 1.45 }
.legend { display: flex; align-items: center; gap: 8px; margin-left: auto; color: var(--muted-foreground); font-size: 11px }
.legend span::before { content: "■ "; color: var(--tone) }
