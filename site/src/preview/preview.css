@media screen {
  .preview { display: flex; flex-direction: column; height: 100% }
  .blotter { flex: 1; min-height: 0; overflow: auto; padding: 12px; background: var(--blotter) }
  .inspection { display: grid; gap: 4px; padding: 8px 24px 6px 14px; border-top: 1px solid var(--border); background: var(--background) }
}

@media screen and (min-width: 900px) {
  .inspection { max-height: 55%; overflow: auto }

  /* If this grew with what it says, the strip would move under the pointer during a drag. */
  .inspection :global(.findings) { height: 6.7rem; overflow: auto }
  .inspection :global(.findings.on-date) { height: 8.4rem }
}
