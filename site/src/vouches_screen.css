.candidates {
  display: grid;
  grid-template-columns: repeat(auto-fill, minmax(min(100%, 19rem), 1fr));
  gap: 1rem;
  margin: 0;
  padding: 0;
  list-style: none;
}

.candidates li { display: flex; flex-direction: column; gap: .75rem; margin: 0 }
.who { display: flex; gap: .75rem; align-items: center }

/* This takes up the slack, so that a row's buttons line up. It has to outrank `.card p`. */
.candidates .tally { --gap: .4rem; margin-top: auto }

h3 a { color: inherit; text-decoration: none }
h3 a:hover { text-decoration: underline }

/* On a phone, how it ended goes below the name, which would otherwise be left no room. */
.past li { flex-wrap: wrap; row-gap: .25rem }
.past li > div { flex: 1 1 12rem }
