.paste { --code-min-height: 36dvh; --code-max-height: 36dvh; width: 50rem; max-width: calc(100vw - 1.5rem); }
.formats { display: grid; grid-template-columns: auto 1fr; gap: 0.25rem 1rem; align-items: baseline; justify-items: start; }
.formats p { grid-column: 1 / -1; margin: 0 0 0.25rem; }
@media (max-width: 48rem) { .formats { grid-template-columns: 1fr; } }
.tally { margin-inline-end: auto; }
.problems, .doubts {
  max-height: 7rem;
  padding: 0.5rem 0.75rem;
  overflow: auto;
  border-radius: var(--radius);
  font-size: 0.85rem;
}
.problems { background: var(--cut-wash); }
.doubts { background: var(--muted); }
.problems ul, .doubts ul { margin: 0; padding: 0; list-style: none; }
