.title { margin: 0; padding: 0.35rem 0.6rem; color: var(--muted-foreground); font-size: 0.8rem }
