header { display: flex; align-items: center; gap: 0.25rem; }
h2 { flex: 1; min-width: 0; overflow-wrap: anywhere; }

.source {
  display: grid;
  grid-template-columns: minmax(0, 1fr);
  gap: 0.15rem;
  width: 100%;
  padding: 0.55rem 0.7rem;
  border: 1px solid var(--border);
  border-radius: var(--radius);
  background: var(--card);
  font-size: 0.85rem;
  text-align: start;
  overflow-wrap: anywhere;
}

.source:hover { border-color: var(--input); }
.source small { color: var(--muted-foreground); font-weight: 400; }
.doubtful .source { border: 1px dashed var(--doubt); }
.extract { font: 0.92rem/1.4 var(--font-words); }

.candidate .extract {
  overflow: hidden;
  color: var(--muted-foreground);
  text-overflow: ellipsis;
  white-space: nowrap;
}

.reason { color: var(--muted-foreground); font-size: 0.85rem; }
.confirm { border-color: var(--doubt); background: var(--warning-soft); }
.take-back { justify-self: end; }
.option { display: grid; min-width: 0; font-size: 0.85rem; overflow-wrap: anywhere; }

mark {
  border-radius: 3px;
  background: color-mix(in oklab, var(--success-mark) 25%, transparent);
  color: inherit;
}

section :global(input) { width: 100%; }

/* The moves stay in sight, however many other parents are offered. */
@media (min-width: 56.01rem) and (min-height: 40rem) {
  .moves {
    position: sticky;
    bottom: 0;
    margin: 0 -1rem -0.9rem;
    padding: 0.7rem 1rem;
    border-top: 1px solid var(--border);
    background: var(--background);
  }
}
