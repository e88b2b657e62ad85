.scale, .chart { position: relative; height: 5.25rem; margin-bottom: 0.6rem }
.scale span { position: absolute; right: 0; translate: 0 -50%; color: var(--muted-foreground); font-size: 0.72rem }
.scale .limit { background: var(--card); color: var(--danger-text); font-weight: 600 }

.chart { border-block: 1px solid var(--border) }
.chart > * { position: absolute }
.hour { inset-block: 0; border-left: 1px solid color-mix(in srgb, var(--border) 65%, transparent) }
.handover { inset-block: 0; border-left: 1px dashed var(--forecast) }

.bad-zone { inset: auto 0 0; border: 0 dashed #e0403a99; border-top-width: 1px; background: #e0403a12 }
.bad-zone.above { inset: 0 0 auto; border-width: 0 0 1px }

svg { inset: 0; width: 100%; height: 100%; overflow: visible }
path { fill: none; stroke-linejoin: round; vector-effect: non-scaling-stroke }
.forecast-line { stroke: var(--forecast); stroke-width: 3 }
.observed-line { stroke: var(--observed); stroke-width: 1.25 }

.band { min-height: 3px }
.band.temporary { border: 1px dashed var(--forecast); background: var(--hatching) }
.band.gradual { --toward: to top right }
.band.gradual.rising { --toward: to bottom right }

.band.gradual {
  background:
    linear-gradient(var(--toward), transparent calc(50% - 2px), var(--forecast) calc(50% - 1px) calc(50% + 1px), transparent calc(50% + 2px)),
    var(--wash);
}

/* Only its target takes the pointer for a dot, so it never matters which dot lies on top. */
.dots { inset: 0; pointer-events: none }
.target { position: absolute; inset: 0; border-radius: 50%; pointer-events: auto }

.dot { position: absolute; display: grid; place-items: center; width: calc(2 * var(--reach)); height: calc(2 * var(--reach)); min-height: 0; padding: 0; translate: -50% -50%; border: 0; border-radius: 50%; background: none; box-shadow: none }
.dot::before { content: ""; width: 7px; height: 7px; border-radius: 50%; background: var(--observed); box-shadow: 0 0 0 1.5px var(--card) }
.dot.excluded::before { content: "✕"; width: auto; height: auto; background: none; box-shadow: none; color: #e0403a; font-size: 13px; font-weight: 700; line-height: 1 }
.dot:hover { background: var(--wash) }
