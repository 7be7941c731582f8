.app { outline: none }

@media screen and (min-width: 900px) {
  .app { display: flex; flex-direction: column; height: 100dvh }
  main { flex: 1; min-height: 0 }
}

/* On paper or a phone the panes give way, and what's in them runs down the page. */
@media print, (width < 900px) {
  main :global(div:has(.editor, .preview)) { display: contents }
  main :global([role=separator]) { display: none }
}
