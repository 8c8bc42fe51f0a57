header {
  display: flex;
  align-items: center;
  gap: 0.4rem;
  padding: 0.5rem 1rem;
  border-bottom: 1px solid var(--border);
}

h1 {
  display: flex;
  align-items: center;
  gap: 0.4rem;
  margin: 0;
  color: var(--primary-text);
  font-size: 1.35rem;
}

p { flex: 1; margin: 0.2rem 0 0 0.6rem; color: var(--muted-foreground); font-size: 0.85rem; }

@media (max-width: 56rem) {
  header { gap: 0.15rem; padding-inline: 0.75rem; }
  h1 { flex: 1; font-size: 1.15rem; }
  p { display: none; }
}
