.filters { display: flex; flex-wrap: wrap; gap: .75rem }
.filters .segmented { max-width: 100%; flex-wrap: nowrap; overflow-x: auto }
.filters button { flex: none; white-space: nowrap }
.filters input { flex: 1 1 10rem; width: auto }

.topics { margin: 0; padding: 0; list-style: none }

.topics li {
  position: relative;
  display: grid;
  grid-template-columns: auto minmax(0, 1fr);
  gap: .9rem;
  padding: 1rem .5rem;
  border-bottom: 1px solid var(--border);
}

.topics li:hover { background: var(--muted) }
h2 { font-size: 1.15rem }
h2 a { color: inherit; text-decoration: none }

/* The title's link covers its whole row. */
h2 a::after { content: ""; position: absolute; inset: 0 }

.excerpt { overflow: hidden; margin-block: .15rem .45rem; color: var(--muted-foreground); text-overflow: ellipsis; white-space: nowrap }
.excerpt > :global(.boxed) { overflow: hidden; text-overflow: ellipsis; vertical-align: bottom }
.details { display: flex; flex-wrap: wrap; gap: .25rem .6rem; align-items: center; color: var(--muted-foreground); font-size: .85rem }
