.plan { scroll-margin-top: 1rem; }
.plan > .eyebrow { margin-bottom: -0.5rem; }
.mark-counts { --gap: 0.3rem; margin: 0; }

.held { padding: 0.5rem 0.4rem 0.25rem 0.7rem; border-radius: var(--radius); background: var(--lock-wash); }
.held .eyebrow { margin-bottom: 0.1rem; color: var(--lock); }
.held > .rows { max-height: 14rem; overflow-y: auto; }
.held :global(summary) { min-height: 1.5rem; padding-inline-end: 0.3rem; outline-offset: -2px; }
.held-name { flex: 1; min-width: 0; }
.held-name + .muted { flex: none; font-weight: 400; }
