.verdict { display: inline-flex; align-items: center; gap: 6px; font-weight: 600 }
.draft { background: #b3261e; color: white }
.sound { padding-inline: 8px; color: var(--allows); vertical-align: middle }
.problem { display: grid; gap: 2px; width: min(22rem, 78vw); padding-block: 4px; line-height: 1.35; white-space: normal }
