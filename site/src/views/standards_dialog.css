.settings { display: grid; grid-template-columns: minmax(0, 1fr) 5.5rem 2rem; align-items: center; gap: 0.4rem 0.6rem }
h3 { grid-column: 1 / -1; margin: 0.3rem 0 0; color: var(--muted-foreground); font-size: 0.8rem; letter-spacing: 0.04em; text-transform: uppercase }
input { width: 100%; min-width: 0; text-align: right }
.settings .hint { grid-column: 1 / -1; margin-top: -0.2rem }
