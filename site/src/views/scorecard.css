.scorecard { display: grid; grid-auto-columns: minmax(0, 1fr); grid-auto-flow: column; gap: 0.4rem; margin: 0 }

.scorecard > div {
  display: flex;
  flex-direction: column-reverse;
  justify-content: flex-end;
  gap: 0.125rem;
  padding: 0.5rem 0.7rem;
  border-radius: var(--radius);
  background: color-mix(in srgb, var(--tone) 13%, var(--card));
  color: var(--tone-text);
}

.scorecard > .zero { background: var(--card); color: var(--muted-foreground) }
dt { margin: 0; color: inherit; font-size: 0.8rem; font-weight: 500; line-height: 1.25 }
dd { margin: 0; font-size: 1.75rem; font-weight: 700; line-height: 1.1 }

@media (max-width: 44rem) {
  .scorecard { grid-template-columns: repeat(3, minmax(0, 1fr)); grid-auto-flow: row }
}
