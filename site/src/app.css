.page { display: flex; flex-direction: column; height: 100dvh; }

.workspace {
  display: grid;
  flex: 1;
  grid-template-columns: var(--side-width) minmax(0, 1fr) clamp(17rem, 24vw, 24rem);
  min-height: 0;
}

.workspace > * { overflow-y: auto; }
nav { border-right: 1px solid var(--border); }
main { background: light-dark(var(--muted), var(--sidebar)); }
aside { border-left: 1px solid var(--border); background: var(--background); }
.carrying, .carrying :global(*) { cursor: grabbing; user-select: none; }
.alert { margin: 0; border-radius: 0; }

/* On a phone the whole page scrolls, the topics are a strip along the top, and the selected post's
   details rise from the bottom. */
@media (max-width: 56rem) {
  .page { height: auto; min-height: 100dvh; }
  .workspace { display: block; }

  nav {
    position: sticky;
    z-index: 2;
    top: 0;
    border-right: 0;
    border-bottom: 1px solid var(--border);
    background: var(--background);
  }

  aside { border-left: 0; }
  main:has(+ .has-selection) { padding-bottom: 45dvh; }

  .has-selection {
    position: fixed;
    z-index: 3;
    inset: auto 0 0;
    max-height: 48dvh;
    border-radius: 1rem 1rem 0 0;
    box-shadow: 0 0 0 1px var(--border), 0 -8px 28px #0003;
  }

  .carrying .has-selection { display: none; }
}
