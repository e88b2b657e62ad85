.expected { color: var(--forecast) }
.swatch { vertical-align: -0.1rem }
input { width: 100%; min-height: 0; height: 1.6rem; margin: 0 }
