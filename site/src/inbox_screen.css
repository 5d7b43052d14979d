.notice a { color: inherit; text-decoration: none; overflow-wrap: anywhere }
.notice a:hover { text-decoration: underline }
.unread a { font-weight: 600 }
