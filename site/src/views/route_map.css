.route-map { margin: 0; --wire: color-mix(in srgb, var(--muted-foreground) 60%, var(--paper)); }
.route-map :global(.zoomable-frame) { background: none; }
.drawing { display: block; width: 100%; height: auto; }

.wire { fill: none; stroke: var(--wire); stroke-width: 1.5; transition: stroke 0.2s; }
.is-followed { --wire: var(--foreground); stroke-width: 2.5; }
.drifts { --wire: light-dark(#e8930c, #f5b04c); stroke-width: 5; }
.wire.is-downward { stroke-dasharray: 1 7; stroke-linecap: round; }
.wire.is-cut { --wire: var(--cut); stroke-width: 1.5; stroke-dasharray: 3 4; }

.page-card { text-decoration: none; }
.page-card rect { fill: var(--card); stroke: var(--wire); }
.page-card text { fill: var(--foreground); font-size: 13.5px; text-anchor: middle; dominant-baseline: central; }
.page-card:hover rect { stroke: var(--foreground); stroke-width: 2; }
.is-end rect { fill: var(--foreground); stroke: var(--foreground); }
.is-end text { fill: var(--card); font-weight: 700; }
.is-lost rect { fill: var(--paper); stroke-dasharray: 3 3; }
.is-lost text { fill: var(--muted-foreground); }

figcaption {
  display: flex;
  flex-wrap: wrap;
  gap: 0.25rem 1.1rem;
  justify-content: center;
  color: var(--muted-foreground);
  font-size: 0.8rem;
}
figcaption span { display: flex; gap: 0.35rem; align-items: center; }
.key::before { content: ""; width: 1.2rem; border-top: 2.5px solid var(--wire); }
.key.drifts::before { border-top-width: 5px; }
