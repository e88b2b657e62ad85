.timeline { container-type: inline-size; print-color-adjust: exact }

.lane {
  display: grid;
  grid-template-columns: 3.9rem minmax(0, 1fr);
  column-gap: 0.6rem;
  padding: 0.5rem 1.6rem 0.35rem 1rem;
  border-top: 1px solid var(--border);
}

.lane > header { display: flex; flex-wrap: wrap; grid-column: 1 / -1; align-items: baseline; gap: 0 0.6rem; margin-bottom: 0.65rem; font-size: 0.85rem }
h3 { margin: 0; font-size: 1rem }
.score { margin-left: auto; color: var(--muted-foreground) }
.score strong { color: var(--foreground); font-size: 1rem }

.caption { color: var(--muted-foreground); font-size: 0.72rem; line-height: 0.8rem; text-align: right }
.strip { display: flex; height: 0.8rem; overflow: hidden; border-radius: 3px }

.axis { position: relative; grid-column: 2; height: 1.2rem; margin-top: 0.15rem }
.axis span { position: absolute; translate: -50% 0; color: var(--muted-foreground); font-size: 0.72rem }

.legend { display: flex; flex-wrap: wrap; gap: 0.2rem 1rem; margin: 0; padding: 0; color: var(--muted-foreground); font-size: 0.8rem; list-style: none }
.legend li { display: flex; align-items: center; gap: 0.35rem; margin: 0 }
.legend.classes { justify-content: center; padding: 0.6rem 1rem; border-top: 1px solid var(--border) }

.key { width: 1.2rem; height: 0.75rem }
.key.forecast { height: 3px; background: var(--forecast) }
.key.gradual { background: var(--wash) }
.key.temporary { border: 1px dashed var(--forecast); background: var(--hatching) }
.key.observed { width: 7px; height: 7px; border-radius: 50%; background: var(--observed) }

@container (max-width: 40rem) {
  .lane { grid-template-columns: 3.2rem minmax(0, 1fr); column-gap: 0.4rem; padding-inline: 0.6rem 1.2rem }
  .axis span:not(:nth-child(3n + 1)) { display: none }
}
