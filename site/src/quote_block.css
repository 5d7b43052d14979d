/* Nothing that's typed in a post can look like this. */
.quote {
  display: grid;
  grid-template-columns: minmax(0, 1fr);
  gap: .25rem;
  margin: 0;
  padding: .55rem .8rem;
  border-inline-start: 3px solid var(--primary);
  border-radius: var(--radius);
  background: var(--tint);
}

figcaption { display: flex; flex-wrap: wrap; gap: .25rem .6rem; align-items: center; margin: 0 }
figcaption a { display: flex; gap: .35rem; align-items: center; font-weight: 600 }
blockquote { margin: 0; padding: 0; border: 0; color: var(--foreground); white-space: pre-wrap }
p { margin: 0 }
