/* Its own box is out of reach of the text around it. `dir` alone gives way to 63 direction overrides. */
.address { display: inline-block; max-width: 100% }

/* Otherwise the words after it would look like more of the address. They may be on either side. */
.apart { max-width: calc(100% - .8em); margin-inline: .4em }
