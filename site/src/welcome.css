.welcome {
  display: grid;
  grid-template-columns: repeat(auto-fit, minmax(min(100%, 22rem), 1fr));
  gap: 3rem;
  align-items: center;
  align-content: center;
  max-width: 62rem;
  min-height: 100dvh;
  margin-inline: auto;
  padding: 2rem 1.25rem;
}

.name { display: flex; gap: .5rem; align-items: center; color: var(--primary-text); font-size: 1.25rem; font-weight: 600 }
h1 { font-size: clamp(2.25rem, 5vw, 3.25rem); line-height: 1.1 }
.lead { color: var(--muted-foreground); font-size: 1.2rem }

ol { display: grid; gap: 1.1rem; margin: 1rem 0 0; padding: 0; list-style: none; counter-reset: step }
li { position: relative; padding-inline-start: 3rem; color: var(--muted-foreground); counter-increment: step }
li strong { display: block; color: var(--foreground) }

li::before {
  content: counter(step);
  position: absolute;
  inset-inline-start: 0;
  display: grid;
  place-items: center;
  width: 2rem;
  height: 2rem;
  border-radius: 50%;
  background: var(--tint);
  color: var(--primary-text);
  font-weight: 600;
}
