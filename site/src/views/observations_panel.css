.reading {
  height: auto;
  min-height: 0;
  margin-right: -0.45rem;
  padding: 0.2rem 0.45rem;
  border: 0;
  border-radius: 5px;
  background: none;
  box-shadow: none;
  font: inherit;
  white-space: nowrap;
}

.reading:hover { background: var(--wash) }
.reading.bad { background: #e0403a1a; color: var(--danger-text); font-weight: 600 }

.reading[aria-pressed="true"] {
  background: var(--muted);
  color: var(--muted-foreground);
  font-weight: 400;
  text-decoration: line-through;
}

@media screen {
  .scrolls { max-height: 26rem }
}
