/* The top of post_text.stet says which addresses get these, and why. */

/* That's a word joiner. */
.joined-before::before, .joined-after::after { content: "\2060" }

.gap-after { margin-inline-end: .4em }

/* `dir` alone gives way to 63 direction overrides. The text around a box may be drawn on either side of it. */
.boxed { display: inline-block; max-width: calc(100% - .8em); margin-inline: .4em }
