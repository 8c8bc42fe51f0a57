.pointer {
  display: flex;
  align-items: start;
  justify-content: start;
  gap: 0.4rem;
  width: 100%;
  margin-top: 0.4rem;
  padding: 0.3rem 0.55rem;
  border-radius: 6px;
  background: color-mix(in oklab, var(--topic) 9%, var(--card));
  color: var(--foreground);
  font-size: 0.78rem;
  line-height: 1.4;
  text-align: start;
  overflow-wrap: anywhere;
}

.pointer:hover { background: color-mix(in oklab, var(--topic) 17%, var(--card)); }
.pointer strong, .pointer :global(svg) { color: var(--topic); }
.pointer :global(svg) { flex: none; margin-top: 0.1rem; }
q { color: var(--muted-foreground); }

.notes {
  display: flex;
  flex-wrap: wrap;
  align-items: center;
  gap: 0.5rem;
  margin: 0.4rem 0 0;
  color: var(--muted-foreground);
  font-size: 0.75rem;
}

.bridge {
  display: inline-flex;
  align-items: center;
  gap: 0.3em;
  padding: 0.1rem 0.55rem;
  border-radius: 1rem;
  background: var(--foreground);
  color: var(--background);
  font-weight: 600;
}
