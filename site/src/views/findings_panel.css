ul { display: grid; margin: 0; padding: 0; outline: none; list-style: none }

.finding {
  display: grid;
  gap: 0.3rem;
  margin: 0;
  padding: 0.7rem 1rem;
  border-top: 1px solid var(--border);
}

.finding header { display: flex; align-items: center; gap: 0.5rem }
.finding .link { min-height: 0; margin-left: auto; font-size: 0.8rem }
.adjusted { color: var(--muted-foreground); font-style: italic }
h3 { display: flex; align-items: center; gap: 0.5rem; margin: 0; font-size: 0.95rem }
.finding p { margin: 0; font-size: 0.9rem; line-height: 1.4 }
.episodes { display: flex; flex-wrap: wrap; gap: 0.35rem }

.verdict {
  padding: 0.1rem 0.5rem;
  border-radius: 1rem;
  background: color-mix(in srgb, var(--tone) 18%, var(--card));
  color: var(--tone-text);
  font-size: 0.8rem;
}
