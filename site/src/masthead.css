.masthead { display: flex; flex-wrap: wrap; align-items: center; gap: 6px; padding: 7px 14px; background: #16332e; color: #f6f1df }
.masthead > :global(.crest) { width: 24px; margin-right: 4px; color: #dfc27c }
h1 { margin: 0 auto 0 0; font: 700 19px var(--serif); letter-spacing: 0 }
h1 small { margin-left: 8px; color: #b5c6bd; font: italic 14px var(--serif) }
