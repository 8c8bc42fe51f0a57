@import "stet/look";

/* The green of a highway sign, on warm paper. */
@palette { color: #17694a; gray: warm }

:root {
  --radius: 10px;
  --font-words: Charter, "Iowan Old Style", Georgia, "Liberation Serif", serif;
  --font-heading: var(--font-words);
  --side-width: clamp(14rem, 18vw, 18rem);
  --doubt: var(--warning-mark);
}

/* Each topic has a color. None is amber, which is kept for doubt. */
.topic-0 { --topic: light-dark(#17694a, #5fcf9e); }
.topic-1 { --topic: light-dark(#2563c4, #7db2ff); }
.topic-2 { --topic: light-dark(#bf2f62, #ff8cb1); }
.topic-3 { --topic: light-dark(#7645c2, #bfa0ff); }
.topic-4 { --topic: light-dark(#0a7588, #5ad0e4); }
.topic-5 { --topic: light-dark(#b03f21, #ff9a7c); }
.topic-6 { --topic: light-dark(#566276, #aebbd0); }

/* The panels on each side of the outline. */
.panel {
  display: grid;
  grid-template-columns: minmax(0, 1fr);
  align-content: start;
  gap: 1.1rem;
  padding: 0.9rem 1rem;
  outline: none;
}

.panel section {
  display: grid;
  grid-template-columns: minmax(0, 1fr);
  justify-items: start;
  gap: 0.45rem;
}

.panel :is(h2, h3, p) { margin: 0; }
.panel h2 { font-size: 1.15rem; }

.panel h3 {
  color: var(--muted-foreground);
  font: 600 0.72rem var(--font-sans);
  letter-spacing: 0.05em;
  text-transform: uppercase;
}

.parent-matches { max-width: min(22rem, 90vw); }

.wide-dialog {
  width: min(64rem, 100vw - 1rem);
  max-width: none;
  height: min(42rem, 100dvh - 1rem);
  max-height: none;
}
