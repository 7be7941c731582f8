.masthead { display: flex; flex-wrap: wrap; align-items: center; gap: 6px; padding: 7px 14px; background: #16332e; color: #f6f1df }
.masthead > :global(.crest) { width: 24px; margin-right: 4px; color: #dfc27c }
h1 { margin: 0 auto 0 0; font: 700 19px var(--serif); letter-spacing: 0 }
h1 small { margin-left: 8px; color: #b5c6bd; font: italic 14px var(--serif) }
.review { background: #dfc27c; color: #1c231f; font-weight: 600 }

@media (width < 700px) {
  .masthead :global(button:not(.icon)) { padding-inline: 6px; font-size: 13px }
  h1 { flex: 1 0 calc(100% - 40px) }
  h1 small { display: none }
  .masthead { gap: 6px 2px; padding-inline: 8px }
}
