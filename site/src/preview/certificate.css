.certificate {
  --ink: #23261f;
  --rule: #a9a590;
  display: grid;
  grid-template-columns: repeat(auto-fit, minmax(min(100%, 385px), 1fr));
  gap: 12px;
  max-width: 1320px;
  min-height: 100%;
  margin-inline: auto;
  color: var(--ink);
  background: none;
  font: clamp(12.5px, 0.85vw, 15px) / 1.25 var(--serif);
  font-variant-numeric: lining-nums tabular-nums;
  overflow-wrap: anywhere;
}

p, h2, h3, dl, dd { margin: 0 }

.leaf {
  position: relative;
  display: flex;
  flex-direction: column;
  padding: 1.7em 1.9em;
  background: #fffdf5;
  outline: 3px double var(--rule);
  outline-offset: -10px;
  box-shadow: 0 1px 2px #0003, 0 6px 18px #0002;
}

header { display: flex; align-items: center; gap: 0.9em; margin-bottom: 0.7em }
header :global(.crest) { flex: none; width: 3.2em }
.town { font-size: 0.85em; letter-spacing: 0.1em; text-transform: uppercase }
h2 { font: 700 1.8em / 1.1 var(--serif) }
.serial span { display: inline-block; min-width: 4em; border-bottom: 1px solid; font-weight: 700 }
.running-head { display: flex; flex-wrap: wrap; justify-content: space-between; gap: 0 1.5em; padding-bottom: 0.25em; border-bottom: 1px solid var(--rule) }

.particulars { display: grid; grid-template-columns: 5fr 4fr 3fr; gap: 0; border: solid var(--ink); border-width: 1px 0 0 1px }
.particulars > div { padding: 0.2em 0.5em; border: solid var(--ink); border-width: 0 1px 1px 0 }
.address { grid-column: span 2 }
.venue { font-weight: 700 }
dt, .signatures { color: #5d5b4c; font-size: 0.75em; letter-spacing: 0.08em; text-transform: uppercase }
dd { min-height: 1.25em }

h3 {
  padding: 0.9em 0 0.25em;
  border-bottom: 1.5px solid var(--ink);
  font: 700 0.85em var(--serif);
  letter-spacing: 0.12em;
  text-transform: uppercase;
}

.entry { display: grid; grid-template-columns: 2.6em 1fr minmax(12.5em, 1fr); border-bottom: 1px solid var(--rule) }
.entry > * { padding: 0.22em 0.5em }
.entry > * + * { border-left: 1px solid var(--rule) }
.entry > .label { display: flex; align-items: start; justify-content: center; height: auto; padding-inline: 0; border-radius: 0; font: inherit; font-weight: 700 }
.entry > .label:hover { text-decoration: underline }
.entry > .condition { grid-column: span 2; padding-bottom: 0.45em; white-space: pre-line }
.entry > .occasional { display: grid; grid-column: 2 / -1; grid-template-columns: subgrid; padding: 0; border-top: 1px dotted var(--rule) }
.occasional > * { padding: 0.22em 0.5em }
.occasional > * + * { border-left: 1px solid var(--rule) }
.occasional p i { display: block; font-size: 0.9em }
.line { display: flex; justify-content: space-between; gap: 0.6em }
.line > :last-child { flex: none }
.places, .nil { font-style: italic }
.nil { padding: 0.4em; border-bottom: 1px solid var(--rule); text-align: center }

.entry.lit { background: var(--wash) }
.entry.lit > .label { color: var(--tone); box-shadow: inset 3px 0 var(--tone) }
.entry.flagged > .label { background: var(--fault); color: white; box-shadow: none }
.broken { color: var(--fault); text-decoration: underline wavy }

footer { margin-top: auto; padding-top: 1em }
footer p { font-style: italic }
.signatures { display: flex; gap: 3em; margin-top: 6em }
.dated { position: absolute; bottom: 100%; left: 0; color: var(--ink); font-size: 1.5em; letter-spacing: 0; text-transform: none }
.signatures span { position: relative; flex: 1; padding-top: 0.3em; border-top: 1px solid var(--ink) }

.stamp {
  position: absolute;
  top: 1.9em;
  right: 1.5em;
  display: grid;
  padding: 0.25em 0.8em;
  border: 4px double;
  border-radius: 6px;
  color: #c0281e;
  opacity: 0.8;
  font-family: var(--font-sans);
  letter-spacing: 0.18em;
  text-align: center;
  text-transform: uppercase;
  rotate: -9deg;
  mix-blend-mode: multiply;
  pointer-events: none;
}
.stamp b { font-size: 2em; font-weight: 800; line-height: 1 }
.stamp small { color: inherit; font-size: 0.7em; font-weight: 700 }
.leaf:last-child .stamp { top: auto; right: auto; bottom: 2.9em; left: 4em; rotate: -5deg }

@media (prefers-reduced-motion: no-preference) {
  .stamp { animation: thump 0.18s ease-in }
}
@keyframes thump { from { scale: 1.8 } }

@media print {
  .certificate { display: block; font-size: 11.5pt }
  .leaf { display: block; background: none; box-shadow: none; box-decoration-break: clone }
  .leaf + .leaf { break-before: page }
  .entry, footer { break-inside: avoid }

  /* The needle's position is no part of the license. */
  .entry.lit { background: none }
  .entry.lit > .label { color: inherit; box-shadow: none }
  .entry.flagged > .label { background: none; color: var(--fault) }

  /* A fixed element is repeated on every page, however many the conditions run to. */
  .leaf:first-child .stamp { position: fixed; top: 38%; right: 28%; font-size: 2.6em; opacity: 0.4 }
}
