.export {
  display: grid;
  grid-template: auto auto minmax(0, 1fr) auto / minmax(0, 1fr);
  gap: 0.75rem;
  height: 100%;
}

header, footer { display: flex; flex-wrap: wrap; align-items: center; gap: 0.5rem; margin: 0; }
h2 { flex: 1; margin: 0; }
small { flex: 1 1 14rem; color: var(--muted-foreground); }

.sheet {
  margin: 0;
  padding: 0;
  overflow-y: auto;
  border-radius: var(--radius);
  background: var(--muted);
}

pre {
  margin: 0;
  padding: 1rem 1.25rem;
  border: 0;
  background: none;
  font-size: 0.82rem;
  line-height: 1.55;
  white-space: pre-wrap;
  overflow-wrap: anywhere;
}
