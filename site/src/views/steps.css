.steps { list-style: none; margin: 0; padding: 0; counter-reset: step; }
.step {
  display: grid;
  grid-template-columns: 1.6rem 1fr auto;
  gap: 0.75rem;
  align-items: center;
  margin: 0 0 2px;
  padding: 0.5rem 0.6rem;
  border-radius: var(--radius);
}
.step::before {
  counter-increment: step;
  content: counter(step);
  display: grid;
  place-items: center;
  height: 1.6rem;
  border-radius: 50%;
  background: var(--muted);
  font-size: 0.8rem;
}
.step p { margin: 0; color: var(--muted-foreground); }
.step small { display: flex; gap: 0.3rem; align-items: center; color: var(--muted-foreground); }
.drifts { background: var(--drift-wash); }
.drifts::before { background: var(--drift); color: var(--card); }
.drifts small { color: var(--drift); }
.is-cut p { text-decoration: line-through var(--cut); }
