.bulletin { border-top: 3px solid var(--border) }
.bulletin > header { display: flex; align-items: center; gap: 0.25rem; padding: 0.4rem 1rem 0 }
h3 { margin: 0 auto 0 0; font-size: 0.95rem }
