/* A word joiner keeps a line from ending between an address and a dash or the like that touches it. */
.after-mark:not(.boxed)::before, .address:not(.boxed)::after { content: "\2060" }

/* Otherwise the words after it would look like more of the address. */
.apart { margin-inline-end: .4em }

/* Its own box is out of reach of the text around it. `dir` alone gives way to 63 direction overrides.
   That text may be drawn on either side of it, so both sides have a gap. */
.boxed { display: inline-block; max-width: calc(100% - .8em); margin-inline: .4em }
