.explorer { display: flex; flex-direction: column; gap: 0.3rem; min-height: 0; margin: 0; padding: 0; }
.root { display: flex; gap: 0.4rem; align-items: center; font: 700 1.2rem var(--font-heading); }
.branches { max-height: 60dvh; }

/* Each level is indented less than the last, so that the end of a long chain still has room. */
.branches :global(.tree-row) { padding-inline-start: calc(8.5rem * var(--depth) / (var(--depth) + 8)); }
.branches :global(.tree-row::before), .branches :global(.tree-row > *) { --depth: 0; }

.branch { display: inline-flex; gap: 0.3rem; align-items: center; min-width: 0; max-width: 100%; }
.branch :global(svg) { flex: none; }
.name { overflow: hidden; text-overflow: ellipsis; white-space: nowrap; }
.branch small { color: var(--muted-foreground); font-weight: 400; }
.drifts { color: var(--drift); font-weight: 600; }
.lock { display: flex; color: var(--lock); }
.is-cut .name { text-decoration: line-through var(--cut); }
