.carried {
  position: fixed;
  z-index: 10;
  top: calc(var(--y) + 18px);
  left: min(var(--x) + 12px, 100vw - 17rem);
  display: grid;
  max-width: 16.5rem;
  padding: 0.4rem 0.7rem;
  border-radius: var(--radius);
  background: var(--foreground);
  box-shadow: 0 8px 24px #0004;
  color: var(--background);
  font-size: 0.8rem;
  pointer-events: none;
}

.refused { background: var(--destructive-fill); color: var(--destructive-foreground); }

/* A finger would cover it. */
@media (pointer: coarse) {
  .carried { top: calc(var(--y) - 5.5rem); }
}
