ol { display: flex; gap: .5rem; margin: 0 0 .6rem; padding: 0; list-style: none }
li { display: grid; place-items: center; width: 2.6rem; height: 2.6rem; margin: 0; font-size: .8rem; font-weight: 600 }
li > :global(*) { grid-area: 1 / 1; z-index: 0 }
li > svg:first-child { width: 100%; height: 100%; rotate: -90deg }

circle { fill: none; stroke-width: 3.5 }
.track { stroke: color-mix(in oklab, var(--primary) 22%, var(--background)) }
.arc { stroke: var(--primary) }
.unwritten .track { stroke: var(--muted-foreground); stroke-width: 1; stroke-dasharray: 3 4 }
.done { color: var(--primary-foreground) }
.done .arc { fill: var(--primary) }

.stood { font-weight: 500 }
.outlook { font-size: .9rem }
