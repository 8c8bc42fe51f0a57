.post {
  flex: 1;
  min-width: 0;
  padding: 0.55rem 0.85rem 0.7rem;
  border: 1px solid var(--border);
  border-radius: var(--radius);
  background: var(--card);
  scroll-margin: 4rem;
}

.post:hover { border-color: color-mix(in oklab, var(--topic) 45%, var(--border)); }
.post.selected { border-color: var(--topic); box-shadow: 0 0 0 1px var(--topic); }

.post.in-hand { border-style: dashed; border-color: var(--topic); opacity: 0.65; }
.post.too-late { opacity: 0.35; }
.post.aimed { border-color: var(--topic); box-shadow: 0 0 0 3px var(--topic); }

.grip {
  display: flex;
  margin: -0.4rem -0.45rem -0.4rem -0.7rem;
  padding: 0.6rem 0.2rem;
  color: var(--input);
  touch-action: none;
}

header {
  cursor: grab;
  user-select: none;
  display: flex;
  flex-wrap: wrap;
  align-items: center;
  gap: 0.2rem 0.5rem;
}

header :global(.avatar) {
  width: 1.6rem;
  height: 1.6rem;
  font-size: 0.65rem;
}

h3 {
  margin: 0;
  font: 600 0.92rem var(--font-sans);
  overflow-wrap: anywhere;
}

.post-number { color: var(--topic); }
.stamp { color: var(--muted-foreground); font-size: 0.75rem; }

.reply-link {
  display: inline-flex;
  align-items: center;
  gap: 0.3em;
  margin-left: auto;
  padding: 0.1rem 0.5rem;
  border-radius: 1rem;
  color: var(--muted-foreground);
  font-size: 0.75rem;
}

.reply-link.doubtful { background: var(--warning-soft); color: var(--warning); font-weight: 600; }
.reply-link.chosen { background: var(--secondary); color: var(--foreground); }

.words {
  display: grid;
  gap: 0.35rem;
  margin-top: 0.4rem;
  font: 1rem/1.45 var(--font-words);
}

p { margin: 0; white-space: pre-wrap; overflow-wrap: anywhere; }

blockquote {
  margin: 0;
  padding: 0 0 0 0.65rem;
  border-left: 3px solid var(--accent);
  color: var(--muted-foreground);
  font-style: italic;
}

cite { font: 0.75rem var(--font-sans); }

.post.brief { padding-block: 0.25rem; }
.brief header { flex-wrap: nowrap; }
.brief h3, .brief .reply-link { flex: none; }

.gist {
  overflow: hidden;
  font: 0.95rem var(--font-words);
  text-overflow: ellipsis;
  white-space: nowrap;
}

@media (max-width: 56rem) {
  .post { padding-inline: 0.7rem 0.6rem; scroll-margin: 4.5rem 0 50dvh; }
  .reply-link { margin-left: 0; }
  .brief .reply-link, .brief :global(.avatar) { display: none; }
}
