.reader { max-width: 58rem; margin: 0 auto; padding: 0.6rem 1.25rem 5rem; }
header { display: flex; flex-wrap: wrap; align-items: center; gap: 0.25rem 0.5rem; }

label {
  display: flex;
  flex: 1 1 14rem;
  align-items: center;
  gap: 0.2rem;
  min-width: 0;
  color: var(--muted-foreground);
}

input {
  field-sizing: content;
  width: auto;
  min-width: 3rem;
  margin-left: -0.4rem;
  padding-inline: 0.4rem;
  border-color: transparent;
  background: none;
  box-shadow: none;
  color: var(--topic);
  font: 700 1.4rem var(--font-words);
  text-overflow: ellipsis;
}

input:hover, input:focus { border-color: var(--input); background: var(--card); }

.doubt { background: var(--warning-soft); color: var(--warning); }

@media (max-width: 56rem) {
  .reader { padding: 0.5rem 0.6rem 1.5rem; }
  label { flex-basis: 100%; }
  input { margin-left: 0; font-size: 1.15rem; }
}
