.losers { max-height: 27rem; padding-inline: 0.5rem 0.25rem; overflow-y: auto; }
.losers :global(summary) { min-height: 1.5rem; font-weight: 400; outline-offset: -2px; }
.loser { flex: 1; min-width: 0; }
.lost-count { flex: none; color: var(--cut); font-variant-numeric: tabular-nums; }
