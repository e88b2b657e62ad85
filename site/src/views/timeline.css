.timeline { --gutter: 4.5rem; container-type: inline-size; print-color-adjust: exact }

.lane {
  display: grid;
  grid-template-columns: var(--gutter) minmax(0, 1fr);
  padding: 0.5rem 1.6rem 0.35rem 1rem;
  border-top: 1px solid var(--border);
}

.lane > header { position: relative; display: flex; flex-wrap: wrap; grid-column: 1 / -1; align-items: baseline; gap: 0 0.6rem; margin-bottom: 0.65rem; font-size: 0.85rem }
h3 { margin: 0; font-size: 1rem }
.score { margin-left: auto; color: var(--muted-foreground) }
.score strong { color: var(--foreground); font-size: 1rem }

/* The plots' labels hang out to the left, so that the pointer is measured across the plots alone. */
.plots { position: relative; display: grid; grid-column: 2; grid-template-columns: 0 minmax(0, 1fr) }
.plots > :global(:is(.scale, .captions, .caption)) { justify-self: end; width: var(--gutter); margin-right: 0.5rem }

.cursor { position: absolute; inset-block: 0; border-left: 1px solid var(--foreground); opacity: 0.55; pointer-events: none }
.readout { display: flex; flex: 1 1 0; gap: 0.7rem; min-width: 0; margin-left: 0.5rem; overflow: hidden; white-space: nowrap }
.scrubber { align-items: center; padding-block: 0.35rem }
.scrubber .caption { margin-right: 0.5rem }

.caption { color: var(--muted-foreground); font-size: 0.72rem; line-height: 0.8rem; text-align: right }
.strip { display: flex; height: 0.8rem; overflow: hidden; border-radius: 3px }

.handovers { padding-bottom: 0 }
.handovers .caption { grid-column: 1 / -1; margin-bottom: 0.25rem; text-align: left }
.marks { position: relative; grid-column: 2 }
.mark { position: absolute; bottom: 0; border-left: 1px dashed var(--forecast) }
.mark span { position: absolute; z-index: 1; translate: -50% 0; padding: 0 2px; border-radius: 3px; background: color-mix(in srgb, var(--forecast) 14%, var(--card)); color: var(--forecast); font-size: 11px; font-weight: 600; line-height: 16px }

.axis { position: relative; grid-column: 2; height: 1.2rem; margin-top: 0.15rem }
.axis span { position: absolute; translate: -50% 0; color: var(--muted-foreground); font-size: 0.72rem }

.legend { display: flex; flex-wrap: wrap; gap: 0.2rem 1rem; margin: 0; padding: 0; color: var(--muted-foreground); font-size: 0.8rem; list-style: none }
.legend li { display: flex; align-items: center; gap: 0.35rem; margin: 0 }
.legend.classes { justify-content: center; padding: 0.6rem 1rem; border-top: 1px solid var(--border) }

.key { width: 1.2rem; height: 0.75rem }
.key.forecast { height: 3px; background: var(--forecast) }
.key.gradual { background: var(--wash) }
.key.temporary { border: 1px dashed var(--forecast); background: var(--hatching) }
.key.observed { width: 7px; height: 7px; border-radius: 50%; background: var(--observed) }

/* Where there's no room beside the heading, the readout covers it, so that the plots never move. */
@container (max-width: 64rem) {
  .muted:has(+ .readout) { visibility: hidden }
  .readout { position: absolute; inset: -0.3rem -0.5rem -0.3rem 5.9rem; flex-wrap: wrap; align-content: center; gap: 0 0.5rem; margin: 0; background: var(--card); font-size: 0.75rem; line-height: 1.2 }
}

@container (max-width: 40rem) {
  .lane { --gutter: 3.7rem; padding-inline: 0.6rem 1.2rem }
  .lane > header { margin-top: 0.9rem }
  .readout { top: -1.2rem }
  .axis span:not(:nth-child(3n + 1)) { display: none }
}
