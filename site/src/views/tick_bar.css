/* It stays in view as the table scrolls, over the padding at the top of the stage. */
.tick-bar {
  position: sticky;
  top: -1.25rem;
  z-index: 3;
  display: flex;
  flex-wrap: wrap;
  gap: 0.4rem 1rem;
  justify-content: space-between;
  margin-block: -0.5rem;
  padding-block: 0.5rem;
  outline: none;
  background: var(--paper);
}
.tick-bar .row { --gap: 0.4rem; }
.tick-count { font-size: 0.85rem; font-variant-numeric: tabular-nums; }

@media (max-width: 68rem) {
  .tick-bar { top: 0; }
}
