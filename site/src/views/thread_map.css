.map {
  --glide: 0.7s cubic-bezier(0.5, 0, 0.2, 1);
  display: grid;
  grid-template-columns: var(--side-width) minmax(0, 1fr);
  border-bottom: 1px solid var(--border);
}

.key { display: grid; align-content: center; gap: 0.4rem; padding: 0.5rem 1rem; }
h2 { margin: 0; font-size: 0.88rem; }
ul { margin: 0; padding: 0; color: var(--muted-foreground); font-size: 0.78rem; list-style: none; }
li { display: flex; align-items: center; gap: 0.5rem; margin: 0; }
li::before { content: ""; width: 1.5rem; border-top: 2px solid var(--primary-text); }
li.doubtful::before { border-top: 2px dashed var(--doubt); }
li.aside::before { border-top: 2px dotted var(--input); }

.scroller { max-height: 30dvh; overflow: auto; }

.plot {
  position: relative;
  min-width: calc(var(--posts) * 30px);
  margin: 0 0.75rem;
  transition: height var(--glide);
}

svg { position: absolute; inset: 0; width: 100%; height: 100%; overflow: visible; }

.lane {
  position: absolute;
  inset-inline: 0;
  height: 26px;
  border-radius: 13px;
  background: color-mix(in oklab, var(--topic) 9%, transparent);
  translate: 0 -50%;
  transition: top var(--glide);
}

path {
  fill: none;
  stroke: var(--topic);
  stroke-width: 1.75;
  opacity: 0.8;
  vector-effect: non-scaling-stroke;
  transition: d var(--glide), stroke var(--glide), opacity 0.2s;
}

path.doubtful { stroke: var(--doubt); stroke-dasharray: 5 4; opacity: 1; }
path.aside { stroke: var(--input); stroke-dasharray: 0.1 4; stroke-linecap: round; }
.has-selection path { opacity: 0.3; }
.has-selection path.lit { stroke-width: 2.5; opacity: 1; }

.dot {
  position: absolute;
  display: grid;
  place-content: center;
  min-width: 22px;
  height: 22px;
  min-height: 0;
  padding: 0 3px;
  border-radius: 11px;
  background: var(--topic);
  color: var(--background);
  font-size: 11px;
  font-weight: 700;
  translate: -50% -50%;
  transition: top var(--glide), background var(--glide), scale 0.15s;
}

.dot.in-doubt { box-shadow: 0 0 0 1.5px var(--background), 0 0 0 3.5px var(--doubt); }
.dot:hover, .dot.aimed { scale: 1.2; }

.dot.selected {
  box-shadow: 0 0 0 1.5px var(--background), 0 0 0 3.5px var(--foreground);
  scale: 1.2;
}

.dot.too-late { opacity: 0.3; }

@media (prefers-reduced-motion: reduce) {
  .map { --glide: 0s; }
}

@media (max-width: 56rem) {
  .map { grid-template-columns: minmax(0, 1fr); }
  .key { display: none; }
}
