@import "stet/look";

@palette { color: #1f5048; gray: warm }

:root {
  --font-size: 14px;
  --spacing: 3.5px;
  --radius: 6px;
  --serif: "Iowan Old Style", "Palatino Linotype", Palatino, Georgia, "Liberation Serif", serif;
  --blotter: light-dark(#cdd3c9, #1b2321);

  /* What a clause is doing at the chosen time has the same color wherever it's shown. */
  --allows: light-dark(#1d6b45, #74d3a0);
  --allows-wash: light-dark(#d7efd6, #173a29);
  --restricts: light-dark(#8a4b00, #f0b866);
  --restricts-wash: light-dark(#fde5ae, #42300f);
  --requires: light-dark(#25558f, #92bdf2);
  --requires-wash: light-dark(#dae8f8, #1a2f4a);
  --fault: light-dark(#b3261e, #ff9a90);
  --fault-wash: light-dark(#fcebe8, #40201d);
}

.role-allows { --tone: var(--allows); --wash: var(--allows-wash) }
.role-restricts { --tone: var(--restricts); --wash: var(--restricts-wash) }
.role-requires { --tone: var(--requires); --wash: var(--requires-wash) }

/* The editor's cards, and the sentences that explain them. */
.slip { display: grid; grid-template-columns: minmax(0, 1fr); gap: 10px; padding: 10px 12px; border: 1px solid var(--border); border-radius: 8px; background: var(--card) }
.slip:has(.flag) { border-color: var(--fault) }
.slip h2 { margin: 0; font: 700 17px var(--serif) }
.aside { margin: 0; color: var(--muted-foreground); font-size: 12.5px; line-height: 1.4 }
.tag { flex: none; min-width: 26px; border: 1px solid var(--border); border-radius: 4px; background: var(--muted); font: 700 13px / 20px var(--serif); text-align: center }
.adder { border: 1px dashed var(--input); background: var(--card) }
.pair { display: grid; grid-template-columns: repeat(2, minmax(0, 1fr)); gap: 10px }

dialog.broad { width: min(52rem, 100vw - 1rem); max-width: none }
dialog.broad header { display: flex; align-items: center; justify-content: space-between; gap: 1rem }
dialog.broad header h2 { margin: 0; font: 700 21px var(--serif) }

@media print {
  .masthead, .editor, .inspection { display: none !important }
}
