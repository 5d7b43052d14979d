@import "stet/look";

@palette { color: #a8431f; gray: warm }

:root {
  --font-size: 15px;
  --font-heading: "Iowan Old Style", Charter, Georgia, serif;
  --tint: color-mix(in oklab, var(--primary) 11%, var(--background));
}

.short-form { max-width: 28rem }
.sign-in { width: 100%; max-width: 24rem; margin-inline: auto }
.signed-out { visibility: hidden }
.sign-in-again { width: 26rem; border: 0; background: none; box-shadow: none }
.sign-in-again[open] { display: grid; gap: 1rem }
.sign-in-again > .row { order: -1 }
.sign-in-again::backdrop { background: var(--background) }
fieldset[name=code] { display: contents }

/* A name can be 40 letters with no space, and is shown in all kinds of places. */
body { overflow-wrap: anywhere }
.own-name { overflow: hidden; max-width: 10rem; text-overflow: ellipsis; white-space: nowrap }

textarea { min-height: 6rem }
textarea.tall { min-height: 14rem }
main.flow { max-width: 70rem }
.reading-column { width: 100%; max-width: 48rem; margin-inline: auto }

.with-aside { display: grid; grid-template-columns: minmax(0, 1fr); gap: 2.5rem; align-items: start }
.with-aside aside h2 { font-size: 1.1rem }

@media (min-width: 56rem) {
  .with-aside { grid-template-columns: minmax(0, 1fr) 20rem }
}

.count {
  min-width: 1.2rem;
  padding-inline: .3rem;
  border-radius: 1rem;
  background: var(--primary);
  color: var(--primary-foreground);
  font-size: .72rem;
  font-weight: 600;
  line-height: 1.2rem;
  text-align: center;
}

.quoted {
  margin: 0;
  padding: .1rem 0 .1rem .8rem;
  border-inline-start: 3px solid var(--border);
  color: var(--foreground);
  white-space: pre-wrap;
}

/* A card spaces its own parts. */
:is(.card, .vouch) :is(h3, p), .post > :is(header, footer) { margin-block: 0 }

.person { display: flex; gap: .6rem; align-items: center; white-space: normal; overflow-wrap: anywhere }

/* With one column, a newcomer's progress goes above the list, where they'll see it. */
@media (width < 56rem) {
  .with-aside { gap: 1.25rem }
  .with-aside aside:has(.meter) { order: -1 }
}

/* On a phone the links are icons along the bottom, and a count sits on its icon's corner. */
@media (width < 48rem) {
  .shell nav a { position: relative }
  .shell nav .count { position: absolute; top: .1rem; inset-inline-start: calc(50% + .4rem) }
}

@media (width < 68rem) {
  .own-name { display: none }
}
