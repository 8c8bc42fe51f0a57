.topics { display: grid; gap: 0.25rem; width: 100%; border: 0; box-shadow: none; }

.topics :global([role="tab"]) {
  display: block;
  height: auto;
  margin: 0;
  padding: 0;
  border: 0;
  box-shadow: none;
  text-align: start;
  white-space: normal;
}

.topic {
  display: grid;
  padding: 0.4rem 0.6rem;
  border-left: 4px solid var(--topic);
  border-radius: 4px var(--radius) var(--radius) 4px;
  color: var(--foreground);
}

.topic:hover, .topic.open { background: color-mix(in oklab, var(--topic) 11%, var(--background)); }
strong { font-size: 0.88rem; line-height: 1.3; overflow-wrap: anywhere; }
small { color: var(--muted-foreground); font-size: 0.75rem; font-weight: 400; }

.topic.aimed { box-shadow: 0 0 0 2px var(--topic); }

.new-topic {
  display: grid;
  place-items: center;
  gap: 0.3rem;
  width: 100%;
  padding: 0.8rem;
  border: 2px dashed var(--border);
  border-radius: var(--radius);
  color: var(--muted-foreground);
  font-size: 0.8rem;
  text-align: center;
  transition: background 0.15s, border-color 0.15s;
}

.new-topic.ready { border-color: var(--primary-text); color: var(--primary-text); }
.new-topic.aimed { border-style: solid; background: var(--selected); }

.suggestion { display: flex; align-items: center; gap: 0.4rem; width: 100%; }

.suggestion .plain {
  display: grid;
  justify-content: start;
  gap: 0;
  flex: 1;
  min-width: 0;
  padding: 0.15rem 0;
  text-align: start;
}

.suggestion .plain:hover strong { text-decoration: underline; }

@media (max-width: 56rem) {
  .panel, .panel section, .topics {
    display: flex;
    flex: none;
    flex-direction: row;
    align-items: center;
    gap: 0.4rem;
    width: max-content;
  }

  .panel { padding: 0.45rem 0.75rem; }
  .panel h3 { display: none; }
  .topic { max-width: 9rem; padding-block: 0.25rem; }
  strong { overflow: hidden; text-overflow: ellipsis; white-space: nowrap; }

  .suggestion {
    width: auto;
    padding: 0.1rem 0.3rem 0.1rem 0.6rem;
    border: 1px dashed var(--input);
    border-radius: var(--radius);
  }

  /* It shows only during a drag, where it's in reach however far the strip has been scrolled. */
  .new-topic { display: none; }

  .new-topic.ready {
    position: fixed;
    inset: auto 0.75rem 5rem auto;
    display: grid;
    width: 9rem;
    background: var(--background);
  }

  .new-topic.aimed { background: var(--selected); }
}
