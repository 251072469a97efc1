@import "stet/look";

@palette { color: #3f7a2c; gray: warm }

/* The pictures are of a field by day, so these colors stay the same in dark mode. */
:root {
  --crop-light: #78ad48;
  --crop-dark: #5e9639;
  --headland: #d9c39a;
  --bare: #f6e8c6;
  --extra: #33190a;
  --run-over: #e0261c;
  --miss: #ffd43b;
  --overlap: #5f35b8;
  --sprayer: #1c6fc4;
  --spreader: #e07b18;
}

:root {
  --serif: "Iowan Old Style", "Palatino Linotype", Georgia, serif;
  --desk: #f5f1e6;
  --good: #2f6b1f;
  --good-wash: #e9f3e1;
  --bad: #b3261e;
  --bad-wash: #fcebe8;
}

@media screen and (prefers-color-scheme: dark) {
  :root { --desk: #100f0d; --good: #9bd27f; --good-wash: #222e1b; --bad: #ff9c92; --bad-wash: #38201d }
}

html, body { background: var(--desk) }
h1, h2, h3, p { margin: 0 }
h1, h2 { font-family: var(--serif); letter-spacing: 0 }
h2 { font-size: 1.25rem }

/* Headings and toasts show what members type, which may have no spaces. */
h2, [data-kind] { overflow-wrap: anywhere }

.workbench {
  display: grid;
  grid-template-columns: 19rem minmax(0, 1fr);
  align-items: start;
  gap: 20px;
  max-width: 104rem;
  margin-inline: auto;
  padding: 0 20px;
}

.controls, .results { display: grid; grid-template-columns: minmax(0, 1fr); gap: 14px; padding-block: 16px }

/* The controls scroll by themselves, so that the field stays in view while a slider moves. */
.controls { position: sticky; top: 0; max-height: 100dvh; overflow-y: auto; scrollbar-width: thin }

.farm-panel, .sheet { display: grid; grid-template-columns: minmax(0, 1fr); gap: 14px; padding: 0 }
.sheet { gap: 12px; padding: 16px; border: 1px solid var(--border); border-radius: 12px; background: var(--card) }
.sheet :is(tr, th) { --row-background: var(--card); --background: var(--card) }
.section-head { display: flex; flex-wrap: wrap; align-items: center; justify-content: space-between; gap: 8px 16px }

/* The zoom buttons go beneath each picture, where they can't cover its labels. */
.picture-frame { overflow: visible }
.picture-frame .zoomable-frame { border-radius: 8px }
.picture-frame .zoomable-buttons { inset: calc(100% + 8px) 0 auto auto }
.picture-frame + * { min-height: 1.5rem; margin-right: 7.5rem }

/* In one column, the controls come just after the field that they change. */
@media screen and (max-width: 62rem) {
  .workbench { grid-template-columns: minmax(0, 1fr); gap: 12px; padding: 12px }
  .controls, .results, .farm-panel { display: contents }
  .results > .section-head, .farm-tabs, .field-sheet { order: -1 }
  .sheet { padding: 12px }
}

/* On paper, the page is one farm's sheet for the cab. */
@media print {
  :root { --desk: white; print-color-adjust: exact }
  .masthead, .controls, .results > :not(.farm-panel), .lane-sheet, .remedies, .scroll-hint, .sheet button, #room-below { display: none !important }
  .workbench, .results, .farm-panel, .pattern-sheet { display: block; padding: 0 }
  .sheet { padding: 0 0 16px; border: 0 }
  .pattern-sheet > * { margin-bottom: 8px }
}
