.relative { display: flex; gap: 0.5rem; align-items: center; }
.relative :is(input, a) { scroll-margin-top: 6rem; }
.relative .badge { flex: none; }

/* The row's link covers the row, and following it clears the ticks. So a near miss still ticks. */
.tick { position: relative; z-index: 1; display: flex; flex: none; margin: -0.6rem -0.5rem -0.6rem -0.75rem; padding: 0.75rem; cursor: pointer; }
.tick input { margin: 0; }

/* Where the plan is beside the table, only the keyboard needs a way past the rows. */
@media (min-width: 48.01rem) {
  .to-plan:not(:focus-within) { position: absolute; opacity: 0; pointer-events: none; }
}
