.post { display: grid; grid-template-columns: minmax(0, 1fr); gap: .65rem; padding: 1rem 1.25rem; scroll-margin-top: 5rem }
.post:target { border-color: var(--primary) }
.post:not(.published) { border: 1px dashed var(--input); background: none; box-shadow: none }

header, footer { display: flex; flex-wrap: wrap; gap: .5rem; align-items: center }
.post > footer { margin-block: -.35rem; padding: 0 }
footer > :global(.ghost) { color: var(--muted-foreground) }
footer:empty { display: none }

.author { color: inherit; font-weight: 600; text-decoration: none }
.standing { max-width: 100%; white-space: normal }
h3 { font-size: 1.05rem }
h3 a { color: inherit; text-decoration: none }
a:hover { text-decoration: underline }
.body { line-height: 1.6; white-space: pre-wrap }
