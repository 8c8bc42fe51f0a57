.page { display: flex; flex-direction: column; height: 100dvh; }

.workspace {
  display: grid;
  flex: 1;
  grid-template-columns: var(--side-width) minmax(0, 1fr) clamp(17rem, 24vw, 24rem);
  min-height: 0;
}

.workspace > * { overflow-y: auto; }
nav { border-right: 1px solid var(--border); }
main { background: var(--muted); }
aside { border-left: 1px solid var(--border); background: var(--background); }
.carrying, .carrying :global(*) { cursor: grabbing; user-select: none; }
.alert { margin: 0; border-radius: 0; }
