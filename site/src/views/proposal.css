.proposed { max-height: 14rem; overflow-y: auto; padding: 0.25rem 0.4rem 0.25rem 0.7rem; border-radius: var(--radius); background: var(--cut-wash); }

#choices-heading { margin: 0; }
.choices { display: flex; gap: 3px; margin-top: 0.3rem; overflow-x: auto; }
.choice {
  display: flex;
  flex: 1 0 1.4rem;
  flex-direction: column;
  gap: 2px;
  align-items: center;
  justify-content: end;
  padding: 0;
  border-radius: 0;
  outline-offset: -2px;
  color: var(--muted-foreground);
  font-size: 0.75rem;
}
.bar { width: 100%; border-radius: 3px 3px 0 0; background: color-mix(in srgb, currentColor 30%, transparent); }
.choice:hover { color: var(--cut); }
.choice[aria-pressed="true"] { color: var(--cut); font-weight: 700; }
.choice[aria-pressed="true"] .bar { background: var(--cut); }
.ends { display: flex; gap: 1rem; justify-content: space-between; }

.leavers { max-height: 10.3rem; overflow-y: auto; }
.leaver button { min-height: 1.6rem; color: var(--lock); }
.leaver :global(.page-link) { font-weight: 400; }

.routes { max-height: 20rem; margin: 0; padding-inline-start: 2.4rem; overflow-y: auto; }
