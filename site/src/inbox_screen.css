.notice a { color: inherit; text-decoration: none }
.notice a:hover { text-decoration: underline }
.unread a { font-weight: 600 }
.notice > :global(svg) { margin-top: .2rem; color: var(--primary-text) }
