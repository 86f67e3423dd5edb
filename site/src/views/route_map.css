.route-map { margin: 0; --wire: color-mix(in srgb, var(--muted-foreground) 60%, var(--paper)); }
.route-map :global(.zoomable-frame) { background: none; }

/* In their usual corner, the zoom buttons would cover the links' own. */
.route-map :global(.zoomable-buttons) { position: static; justify-content: end; margin-bottom: 0.25rem; }

.drawing {
  position: relative;
  container-type: inline-size;
  width: calc(var(--width) * 1px);
  max-width: 100%;
  margin-inline: auto;
}
.drawing > * { --unit: calc(100cqw / var(--width)); }
.drawing > svg { display: block; width: 100%; height: auto; overflow: visible; }

.wire { fill: none; stroke: var(--wire); stroke-width: 1.5; transition: stroke 0.2s; }
.is-followed { --wire: var(--foreground); stroke-width: 2.5; }
.drifts { --wire: light-dark(#e8930c, #f5b04c); stroke-width: 5; }
.is-proposed { --wire: var(--cut); stroke-width: 5; stroke-dasharray: 4 3; }
.wire.is-downward { stroke-dasharray: 1 7; stroke-linecap: round; }
.wire.is-cut { --wire: var(--cut); stroke-width: 1.5; stroke-dasharray: 3 4; }
.wire.is-locked { --wire: var(--lock); }

/* A border is at least a pixel wide, and would make these overlap on a map that's drawn small. So
   their edges take no room. */
.knob :global(button)::before, .page-card::before {
  content: "";
  position: absolute;
  inset: 0;
  border: 1px var(--edge-style, solid) var(--edge, var(--wire));
  border-radius: inherit;
  pointer-events: none;
}

.knob, .page-card {
  position: absolute;
  left: calc(var(--x) * var(--unit));
  top: calc(var(--y) * var(--unit));
  translate: -50% -50%;
}

.knob :global(button) {
  display: grid;
  place-items: center;
  width: calc(20 * var(--unit));
  height: calc(20 * var(--unit));
  min-width: 0;
  min-height: 0;
  padding: 0;
  border: 0;
  border-radius: 50%;
  background: var(--paper);
}
.knob :global(svg) { width: calc(11 * var(--unit)); height: calc(11 * var(--unit)); }
.knob :global(button:hover) { scale: 1.25; }
.knob :global(button.is-locked) { --edge: var(--lock); background: var(--lock); color: var(--card); }
.knob :global(button.is-cut) { --edge: var(--cut); }

/* The scissors cover the lock button until someone reaches for it. */
.snip {
  position: absolute;
  inset: calc(-4 * var(--unit));
  display: grid;
  place-items: center;
  border-radius: 50%;
  background: var(--cut);
  box-shadow: 0 0 0 calc(4 * var(--unit)) color-mix(in srgb, var(--cut) 22%, transparent);
  color: var(--card);
  pointer-events: none;
  transition: opacity 0.15s, scale 0.25s;
  @starting-style { scale: 0.3; }
}
.snip :global(svg) { scale: 1.5; }
.knob:is(:hover, :has(:focus-visible)) .snip { opacity: 0.15; }

.page-card {
  width: calc(var(--card-width) * var(--unit));
  padding-inline: calc(4 * var(--unit));
  overflow: hidden;
  border-radius: calc(5 * var(--unit));
  background: var(--card);
  color: var(--foreground);
  font-size: calc(13.5 * var(--unit));
  line-height: calc(28 * var(--unit));
  text-align: center;
  text-decoration: none;
  text-overflow: ellipsis;
  white-space: nowrap;
  transition: background 0.2s, color 0.2s;
}
.page-card:hover { --edge: var(--foreground); text-decoration: underline; }
.is-article { border-radius: 99px; }
.is-unreached { --edge-style: dashed; background: var(--paper); color: var(--muted-foreground); }
.is-end { --edge: var(--foreground); --edge-style: solid; background: var(--foreground); color: var(--card); font-weight: 700; }

figcaption {
  display: flex;
  flex-wrap: wrap;
  gap: 0.25rem 1.1rem;
  justify-content: center;
  color: var(--muted-foreground);
  font-size: 0.8rem;
}
figcaption span { display: flex; gap: 0.35rem; align-items: center; }
.key::before { content: ""; width: 1.2rem; border-top: 2.5px solid var(--wire); }
.key.drifts::before { border-top-width: 5px; }
.key.is-proposed::before { border-top: 5px dotted var(--cut); }
