.vouches { display: grid; grid-template-columns: repeat(auto-fit, minmax(min(100%, 19rem), 1fr)); gap: 1rem }

.vouch {
  display: grid;
  gap: .5rem;
  align-content: start;
  justify-items: start;
  padding: 1.1rem 1.25rem;
  border: 1px solid color-mix(in oklab, var(--ink) 35%, var(--background));
  border-radius: calc(var(--radius) * 1.5);
  background: color-mix(in oklab, var(--ink) 7%, var(--background));
}

.free { --ink: light-dark(#2c6e49, #7fd1a0); border-style: dashed }
.lent { --ink: var(--primary-text) }
.frozen { --ink: light-dark(#1f6396, #8cc8f5) }

.state { display: flex; gap: .4rem; align-items: center; color: var(--ink); font-size: .85rem; font-weight: 600 }
h3 { font-size: 1.3rem }
h3 a { color: inherit; text-decoration: none }
h3 a:hover { text-decoration: underline }

.tokens { display: flex; gap: .35rem }
.token { display: grid; place-items: center; width: 2.25rem; height: 2.25rem; border-radius: 50%; background: var(--ink); color: var(--background) }
