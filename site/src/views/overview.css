.post-button {
  display: grid;
  grid-template-columns: auto 1fr;
  align-items: center;
  gap: 0 0.5rem;
  width: 100%;
  padding: 0.4rem 0.6rem;
  border: 1px solid var(--border);
  border-radius: var(--radius);
  background: var(--card);
  font-size: 0.85rem;
  text-align: start;
}

.post-button:hover { border-color: var(--input); }

.post-button span {
  grid-column: 2;
  overflow: hidden;
  color: var(--muted-foreground);
  text-overflow: ellipsis;
  white-space: nowrap;
}

.doubts :global(svg) { color: var(--doubt); }
p { font-size: 0.85rem; }

.welcome {
  padding: 0.7rem 0.8rem;
  border-radius: var(--radius);
  background: var(--selected);
  font-size: 0.85rem;
}
