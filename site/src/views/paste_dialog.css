form {
  display: grid;
  grid-template-rows: auto minmax(0, 1fr) auto;
  gap: 0.9rem;
  max-width: none;
  height: 100%;
}

header, footer { display: flex; flex-wrap: wrap; align-items: center; gap: 0.5rem; margin: 0; }
h2 { flex: 1; margin: 0; white-space: nowrap; }
footer small { flex: 1; color: var(--muted-foreground); text-align: end; }

.halves {
  display: grid;
  grid-template-columns: repeat(2, minmax(0, 1fr));
  gap: 1.25rem;
  min-height: 0;
}

.entry { display: grid; min-height: 0; padding: 0; border: 0; }

textarea {
  field-sizing: fixed;
  width: 100%;
  height: 100%;
  max-height: none;
  font: 0.82rem/1.5 ui-monospace, monospace;
  resize: none;
}

.preview { display: grid; align-content: start; gap: 0.6rem; overflow-y: auto; font-size: 0.88rem; }
.preview > * { min-width: 0; margin: 0; }
h3 { font-size: 1rem; }

ol, ul {
  display: grid;
  grid-template-columns: minmax(0, 1fr);
  gap: 0.45rem;
  padding: 0;
  list-style: none;
}

li { margin: 0; }
li small { margin-left: 0.5rem; color: var(--muted-foreground); }

li span {
  display: block;
  overflow: hidden;
  color: var(--muted-foreground);
  text-overflow: ellipsis;
  white-space: nowrap;
}

dl {
  display: grid;
  grid-template-columns: auto minmax(0, 1fr);
  align-items: baseline;
  gap: 0.15rem 0.6rem;
  margin: 0;
}

dt, dd { margin: 0; }
dt, dd.was { color: var(--muted-foreground); font-weight: normal; }
dd { overflow-wrap: anywhere; white-space: pre-wrap; }

pre { margin: 0.4rem 0 0; overflow-wrap: anywhere; white-space: pre-wrap; }

li code { display: block; padding: 0.4rem 0.6rem; white-space: pre-wrap; }

@media (max-width: 56rem) {
  .halves { grid-template: repeat(2, minmax(0, 1fr)) / minmax(0, 1fr); gap: 0.75rem; }
  footer small { flex-basis: 100%; text-align: start; }
}
