.captions, .rows { height: 3rem; margin-bottom: 0.4rem }
.captions { display: grid; align-content: space-between }
.captions, .caption { color: var(--muted-foreground); font-size: 0.72rem; line-height: 1.15rem; text-align: right }

.rows, .lapses { --track: color-mix(in srgb, var(--muted) 75%, transparent); position: relative }
.rows { background: linear-gradient(var(--track) 1.15rem, transparent 0 1.85rem, var(--track) 0) }
.lapses { height: 1.15rem; margin-bottom: 0.4rem; background: var(--track) }

svg { position: absolute; top: 1.15rem; width: 100%; height: 0.7rem }
polygon { fill: var(--tone); opacity: 0.45 }

.place { position: absolute; min-width: 4px; height: 1.15rem; container-type: inline-size }
.place.observed { bottom: 0 }

.bar {
  display: block;
  width: 100%;
  height: 100%;
  min-height: 0;
  padding: 0;
  overflow: hidden;
  border: 1px solid var(--tone);
  border-radius: 3px;
  background: color-mix(in srgb, var(--tone) 12%, var(--card));
  box-shadow: none;
  color: var(--tone-text);
  font-size: 0.72rem;
  font-weight: 600;
  line-height: 1;
  text-overflow: ellipsis;
  white-space: nowrap;
  transition: none;
}

.lapses .bar { align-content: center; text-align: center }
.observed .bar, .lapses .bar, .bar:hover { background: color-mix(in srgb, var(--tone) 30%, var(--card)) }

/* It has no right edge, since the forecast goes on. */
.tone-still_open .bar { border-style: dashed none dashed dashed; border-radius: 3px 0 0 3px }

/* These two have no ribbon, so a short one takes that room for a second line. */
@container (max-width: 4.5rem) {
  .predicted:is(.tone-still_open, .tone-false_alarm) .bar { height: 1.7rem; white-space: normal }
}

@container (max-width: 2.2rem) {
  .predicted:is(.tone-still_open, .tone-false_alarm) .bar { height: 100%; color: transparent }
}

@container (max-width: 1.8rem) {
  .bar { color: transparent }
}
