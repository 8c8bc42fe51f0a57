.page { display: flex; flex-direction: column; height: 100dvh; }

.workspace {
  display: grid;
  flex: 1;
  grid-template-columns: minmax(0, 1fr) clamp(17rem, 24vw, 24rem);
  min-height: 0;
}

.workspace > * { overflow-y: auto; }
main { padding: 0.75rem 1.25rem 4rem; background: var(--muted); }
aside { border-left: 1px solid var(--border); background: var(--background); }
