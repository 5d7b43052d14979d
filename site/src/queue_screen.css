.reports {
  display: grid;
  gap: .5rem;
  justify-items: start;
  padding: .8rem 1rem;
  border-radius: var(--radius);
  background: var(--tint);
}

.reports button { background: var(--card) }
