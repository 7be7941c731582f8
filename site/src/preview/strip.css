.when, .when label { display: flex; align-items: center; gap: 2px 10px; font-size: 12px }
.when { flex-wrap: wrap; margin-bottom: 4px }
.when input { width: auto; height: 24px; min-height: 0; padding: 0 6px }
.when .link { font-size: inherit }

/* The labels take the room that they need, and wrap if that's too much, so none is cut short. */
.strip { display: grid; grid-template-columns: fit-content(30%) minmax(0, 1fr); position: relative; isolation: isolate; font-size: 11px; line-height: 13px; user-select: none }

.days { display: grid; grid-column: 2; grid-template-columns: repeat(7, minmax(0, 1fr)); color: var(--muted-foreground) }
.days span { padding: 2px 5px; font-weight: 600; letter-spacing: 0.06em; text-transform: uppercase }
.days small { color: inherit; font-size: inherit; font-weight: 400; letter-spacing: 0; text-transform: none; white-space: nowrap }
.days .today { color: var(--foreground); text-decoration: underline 2px; text-underline-offset: 2px }

.lane { display: grid; grid-column: 1 / -1; grid-template-columns: subgrid }
.lane span { padding-inline: 6px 10px; text-indent: -6px; overflow-wrap: anywhere }
.lane svg { width: 100%; height: 13px; overflow: visible }
.kind-premises { fill: var(--foreground); font-weight: 700 }
.kind-area { fill: light-dark(#7f8c93, #84939b) }
.kind-activity { fill: light-dark(#3a8c62, #58b585) }
.conflict rect { fill: var(--fault); stroke: var(--fault); stroke-width: 3px; vector-effect: non-scaling-stroke }

.track { position: absolute; inset: 0; grid-column: 2 }

/* Each day runs from 06:00, and darkens at 18:00 and again at midnight. */
.track::before {
  content: "";
  position: absolute;
  inset: 0 0 18px;
  z-index: -1;
  border: 1px solid var(--border);
  background: linear-gradient(to right, transparent 50%, #5a6ca014 0 75%, #5a6ca036 0) 0 / calc(100% / 7);
}

.track input { position: absolute; inset: 0; width: calc(100% * 671 / 672); height: 100%; margin: 0; padding: 0; border: 0; appearance: none; opacity: 0; cursor: ew-resize; touch-action: pan-y }
input::-webkit-slider-thumb { width: 1px; height: 8rem; border: 0; appearance: none }
input::-moz-range-thumb { width: 1px; border: 0 }

.needle { position: absolute; inset-block: 0; width: 2px; margin-left: -0.5px; background: var(--foreground); box-shadow: 0 0 0 1px var(--background); pointer-events: none }
.needle span {
  position: absolute;
  bottom: 0;
  padding: 2px 7px;
  border-radius: 9px;
  background: var(--foreground);
  color: var(--background);
  font-weight: 700;
  translate: -50%;
}
input:focus-visible + .needle span { outline: 2px solid var(--ring); outline-offset: 2px }

.hint { grid-column: 1; margin: 0; color: var(--muted-foreground); font-style: italic; line-height: 18px }

@media (width < 700px) {
  .days span { padding-inline: 2px; letter-spacing: 0 }
}
