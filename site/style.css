@import "stet/look";
@import "./draft.css";

@palette { color: #1f4e6b; gray: warm }

/* Each view's own styles are beside it, in src/views. */
:root {
  --radius: 8px;
  --font-heading: Charter, "Bitstream Charter", "Sitka Text", Cambria, Georgia, serif;
  --desk: #f5f2ec;
  --gain: #17703f;
  --loss: #b3261e;
  --gain-tint: #dff3e4;
  --loss-tint: #fce6e2;
  --stay: #c4dbe9;
  --highlight: #fff6dc;
  --mealtime: #fbf0d3;
  --mealtime-text: #7a5a0c;
  --blank: #e9f1f6;
  --caution: #8f5a00;
  --repeat: #6a45b0;
}

@media screen and (prefers-color-scheme: dark) {
  :root {
    --desk: #141311;
    --gain: #6fd39a;
    --loss: #ff9088;
    --gain-tint: #143322;
    --loss-tint: #3f1a17;
    --stay: #2b4a5d;
    --highlight: #352c16;
    --mealtime: #352c16;
    --mealtime-text: #dcc281;
    --blank: #1f313c;
    --caution: #f0bb5c;
    --repeat: #c3a8ff;
  }
}

body { background: var(--desk) }
h2, h3, h4 { margin: 0; font-family: var(--font-heading) }
p { margin: 0 }

.masthead {
  display: flex;
  align-items: center;
  gap: 0.75rem;
  padding: 0.6rem 1.25rem;
  border-bottom: 1px solid var(--border);
  background: var(--card);
}

.masthead hgroup { display: flex; flex-wrap: wrap; align-items: baseline; gap: 0 1rem; margin-inline-end: auto }
.masthead h1 { font-size: 1.2rem; line-height: 1.2 }
.masthead p { margin: 0; font-size: 0.85rem }

.logo {
  display: grid;
  flex: none;
  place-items: center;
  width: 2rem;
  height: 2rem;
  border-radius: 50%;
  background: #c8362b;
  color: white;
}

.toolbar { display: flex; flex: none; align-items: center }
.toolbar button:disabled { background: none }
.workbench { padding: 0 }
.results:focus { outline: none }
.results-bar { display: flex; align-items: center; justify-content: space-between; gap: 0.5rem; margin-bottom: 0.75rem }
.results [role="tabpanel"] { padding: 0 }
.results [role="tablist"] { flex: 1 }
.results > .alert { margin-bottom: 1rem }
.results { min-width: 0; padding: 1.25rem max(1.5rem, 50% - 52rem) 3rem }
.pane-switch { display: flex; margin: 0.75rem 0.75rem 0 }
.pane-switch button { flex: 1 }

/* A notice may name weeks of ticks. */
.toast { align-items: safe center; max-height: 40dvh; overflow-y: auto }

/* With room for both, the draft and the trips are side by side and scroll apart. */
@media screen and (width >= 62rem) {
  .app { display: grid; grid-template-rows: auto minmax(0, 1fr); height: 100dvh }
  .workbench { display: grid; grid-template-columns: clamp(24rem, 32vw, 31rem) minmax(0, 1fr) }
  .workbench > section { position: relative; overflow-y: auto }
  .pane-switch { display: none }
}

@media screen and (width < 62rem) {
  .workbench.drafting .results, .workbench:not(.drafting) .draft { display: none }
  .draft { margin-top: 0.75rem }
}

@media (width < 40rem) {
  .masthead { padding-inline: 0.75rem }
  .masthead h1 { font-size: 1rem }
  .results { padding-inline: 0.75rem }
}

@media print {
  body { background: none }
  .toolbar, .pane-switch, .results-bar, .tiles, .toasts, .trial:not(.active), button.small { display: none !important }
  .draft { border: 0 }
  .paragraph { break-inside: avoid }
  .results { padding: 0; break-before: page }
}
