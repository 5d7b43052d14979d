/* Its own box is out of reach of the text around it. `dir` alone gives way to 63 direction overrides. */
.address { display: inline-block; max-width: 100% }
