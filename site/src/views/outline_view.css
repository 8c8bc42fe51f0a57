.outline {
  --step: 1.6rem;
  --space: 0.6rem;
  list-style: none;
  margin: 0;
  padding: 0;
}

.outline.brief { --space: 0.25rem; }

li {
  display: flex;
  margin: 0;
  padding-top: var(--space);
}

.rail {
  --line: color-mix(in oklab, var(--topic) 50%, var(--background));
  position: relative;
  flex: none;
  width: var(--step);
}

.through::before, .tee::before, .elbow::after, .tee::after {
  content: "";
  position: absolute;
  inset: calc(-1 * var(--space)) 0 0 50%;
  border-left: 2px solid var(--line);
}

.elbow::after, .tee::after {
  height: calc(var(--space) + 1.2rem);
  border-bottom: 2px solid var(--line);
  border-bottom-left-radius: 0.6rem;
}

.doubtful > .rail::after {
  border-color: var(--doubt);
  border-left-style: dashed;
  border-bottom-style: dashed;
}

@media (max-width: 56rem) {
  .outline { --step: 0.75rem; }
}
