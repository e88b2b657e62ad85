@import "stet/look";

@palette { color: #2563c9; gray: cool }

:root {
  --font-size: 15px;
  --radius: 8px;
  --desk: light-dark(#eef2f7, #0b1018);
  --forecast: light-dark(#2563c9, #74a9ff);
  --observed: light-dark(#1b2533, #e6ecf5);
  --danger-text: light-dark(#ab211c, #ff9a94);
  --wash: color-mix(in srgb, var(--forecast) 17%, transparent);
  --hatching: repeating-linear-gradient(135deg, color-mix(in srgb, var(--forecast) 30%, transparent) 0 2px, transparent 2px 6px);
}

/* A verdict on an episode has the same color as the minutes that it's about. */
.tone-on_time, .tone-bad { --tone: #1f9d6b; --tone-text: light-dark(#0d6844, #6fdcad) }
.tone-good { --tone: light-dark(#bfe5d1, #23503f) }
.tone-either { --tone: light-dark(#94c4ee, #35679a) }
.tone-early, .tone-late, .tone-mistimed { --tone: #f0a81c; --tone-text: light-dark(#7d5200, #f8ca6b) }
.tone-after_event { --tone: #d4479b; --tone-text: light-dark(#9b1c66, #f7a1d2) }
.tone-miss, .tone-missed { --tone: #e0403a; --tone-text: var(--danger-text) }
.tone-false_alarm { --tone: #9657dd; --tone-text: light-dark(#6c30b0, #cfa9fa) }
.tone-flagged { --tone: #ec6d23; --tone-text: light-dark(#9c3f08, #ffad7a) }
.tone-still_open, .tone-acceptable, .tone-unverified, .tone-in_doubt, .tone-unscored { --tone: #8793a3; --tone-text: var(--muted-foreground) }

.swatch, .stretch { background: var(--tone); print-color-adjust: exact }
.swatch { display: inline-block; flex: none; width: 0.8rem; height: 0.8rem; border-radius: 3px }

:is(.swatch, .stretch).tone-unscored {
  background: repeating-linear-gradient(135deg, var(--tone) 0 1px, transparent 1px 4px);
}

html, body { background: var(--desk) }
body { font-variant-numeric: tabular-nums }

/* The frame */

.top-bar {
  display: flex;
  flex-wrap: wrap;
  align-items: center;
  gap: 0.25rem 0.5rem;
  min-height: 3.25rem;
  padding: 0.375rem 1.25rem;
  background: #10203a;
  color: white;
}

.top-bar select { width: auto; max-width: 100% }
.top-bar [role="tablist"] { margin-right: 0.75rem; border: 0; box-shadow: none }
.tools { display: flex; align-items: center; gap: 0.25rem; margin-left: auto }
.logo { display: flex; align-items: center; gap: 0.5rem; margin-right: 1rem; font-size: 1.15rem; font-weight: 700 }
.logo svg { width: 1.5rem; height: 1.5rem; color: #f8ca6b }

.screen, .column {
  margin: 0;
  padding: 0;
  display: grid;
  grid-template-columns: minmax(0, 1fr);
  gap: 1rem;
}

main { max-width: 104rem; margin: 0 auto; padding: 1rem 1.25rem 3rem }

.heading { display: flex; flex-wrap: wrap; align-items: center; justify-content: space-between; gap: 0.75rem 2rem }
.heading h1 { margin: 0; font-size: 1.7rem }
.subheading > span { margin-right: 0.5rem }
.subheading { display: flex; flex-wrap: wrap; align-items: center; gap: 0.25rem; margin: 0; color: var(--muted-foreground) }

.review { display: grid; grid-template-columns: minmax(0, 1fr) 25rem; gap: 1rem; align-items: start }

.entries { display: grid; grid-template-columns: repeat(2, minmax(0, 1fr)); gap: 1rem; align-items: start }
.entries.first { grid-row: 2 }

/* Panels */

.panel { min-width: 0; border: 1px solid var(--border); border-radius: 12px; background: var(--card) }
.panel > header { display: flex; flex-wrap: wrap; align-items: center; gap: 0.25rem 0.5rem; min-height: 2.9rem; padding: 0.4rem 1rem }
.panel h2 { margin: 0 auto 0 0; font-size: 1.05rem }
.archive { padding: 1rem }
.note { gap: 0.3rem; padding: 0.7rem 1rem; font-weight: 600 }
.note textarea { min-height: 0; padding: 0.3rem 0.5rem; border-color: var(--border); font-size: 0.9rem; font-weight: 400; resize: none }
.welcome { display: grid; justify-items: center; gap: 1rem; padding: 5rem 1rem; text-align: center }
.welcome > * { margin: 0 }
.nothing { margin: 0; padding: 1.5rem 1rem 2rem; color: var(--muted-foreground); text-align: center }

.panel .footnote { padding: 0.6rem 1rem }
.panel .coverage { padding: 0 1rem 0.6rem }

.chip {
  min-height: 0;
  height: auto;
  padding: 0.1rem 0.45rem;
  border: 1px solid var(--border);
  border-radius: 5px;
  background: none;
  box-shadow: none;
  color: var(--muted-foreground);
  font-size: 0.8rem;
  font-weight: 500;
}

button.chip:hover { background: var(--muted) }
.chip.side-predicted { color: var(--forecast) }
.chip.side-observed { color: var(--observed) }

/* Tables and forms */

.panel:has(table) { overflow: clip }
.panel tr { --row-background: var(--card) }
.panel th { background: var(--card) }
.panel :is(th, td):first-child { padding-left: 1rem }

/* A data table shares out its width evenly and cuts off what doesn't fit. These fit their cells. */
.entries table { min-width: 0; table-layout: auto }
.entries td { padding-block: 0.15rem }
.entries td :is(strong, .below) { white-space: normal }
.below { display: block; color: var(--muted-foreground); font-size: 0.8rem }
.below.danger { color: var(--danger-text) }
.row-buttons { display: flex }

.form-dialog { --code-min-height: 9rem; --code-max-height: 18rem; width: min(34rem, 100vw - 2rem) }
.form-dialog:has(textarea) { width: min(46rem, 100vw - 2rem); max-width: none }
.form-dialog form { grid-template-columns: minmax(0, 1fr) }
.form-dialog .alert { display: block; overflow-wrap: anywhere }
.form-dialog h2 { margin: 0 }
.fields { display: grid; grid-auto-columns: minmax(0, 1fr); grid-auto-flow: column; align-items: end; gap: 0.75rem }
.fields input { width: 100%; min-width: 0 }
.hint { margin: 0; color: var(--muted-foreground); font-size: 0.85rem }

@media (max-width: 68rem) {
  .review, .entries { grid-template-columns: minmax(0, 1fr) }
  .review .column { display: contents }
  .review .minutes { order: 1 }
}

@media (max-width: 44rem) {
  .top-bar, main { padding-inline: 0.6rem }
  .top-bar select { flex: 1 1 12rem; order: 1; min-width: 0 }
  .top-bar .primary { order: 1 }
  .top-bar [role="tablist"] { margin: 0 }
  .logo { margin-right: 0.25rem }
  .heading > * { flex: 1 1 100% }
  .subheading > span { flex-basis: 100% }
  .entries table { width: 100% !important; font-size: 0.8rem }
  .entries :is(th, td) { width: auto !important; min-width: 0 !important; padding-inline: 0.2rem; white-space: normal }
  .entries :is(th, td):first-child { width: 5.8rem !important; padding-left: 0.6rem }
  .entries .reading { margin-right: -0.2rem; padding-inline: 0.2rem }
  .entries h2 { flex-basis: 100% }
}

@media print {
  html, body { background: none }
  .top-bar, .subheading button, .panel > header button, .bulletin > header button, .row-buttons, .finding .link, .lane.scrubber, .readout, .cursor, .footnote, .note.blank { display: none !important }
  .review, .entries { grid-template-columns: minmax(0, 1fr) }
  .lane, .finding, .minutes { break-inside: avoid }
}
