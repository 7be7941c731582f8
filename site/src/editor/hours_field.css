.hours { display: grid; gap: 6px; outline: none }
.hours > .link { justify-self: start; font-size: 13px }

.period { display: flex; flex-wrap: wrap; align-items: center; gap: 2px 6px }
.period > p { flex-basis: 100%; padding-right: 26px; font-size: 11.5px; text-align: right }

.weekdays { display: flex; flex: 1 0 168px; gap: 2px }
.weekdays button { display: block; flex: 1; height: 28px; padding: 0; border-radius: 4px; background: var(--muted); color: var(--muted-foreground); font-size: 11px; font-weight: 600; text-align: center }
.weekdays [aria-pressed=true] { background: var(--primary); color: var(--primary-foreground) }

.times { display: flex; align-items: center; gap: 2px; margin-left: auto }
.times button { width: 24px; min-width: 0 }
select { width: 4.2em; height: 28px; min-height: 0; padding: 0; background-image: none; text-align: center; font-variant-numeric: tabular-nums }
.at-fault select { border-color: var(--fault); background-color: var(--fault-wash) }

.occasion { display: grid; gap: 4px; padding-top: 6px; border-top: 1px solid var(--border) }
.heading { display: flex; align-items: center; justify-content: space-between; gap: 6px; margin-right: -2px }
.heading p { min-width: 0; margin: 0; overflow-wrap: anywhere }
.heading b { font: 700 15px var(--serif) }
