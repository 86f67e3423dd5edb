@import "stet/look";

@palette { color: #1f5f73; gray: warm }

/* Three colors have a meaning everywhere: amber is a drift, red is a cut and blue is a lock. */
:root {
  --font-heading: "Iowan Old Style", "Palatino Linotype", Georgia, "Liberation Serif", serif;
  --radius: 8px;
  --paper: light-dark(#f8f4ea, #191714);
  --drift: light-dark(#9c5200, #f5b04c);
  --drift-wash: light-dark(#fdebc8, #3a2a10);
  --cut: light-dark(#bb1e38, #ff8a98);
  --cut-wash: light-dark(#fde7e9, #3d1a1f);
  --lock: light-dark(#1c56b8, #8db8ff);
  --lock-wash: light-dark(#e3edfd, #17263f);
}

.desk {
  display: grid;
  grid-template:
    "masthead masthead masthead" auto
    "browser stage bench" minmax(0, 1fr)
    / clamp(18rem, 23vw, 24rem) minmax(0, 1fr) clamp(20rem, 26vw, 26rem);
  height: 100dvh;
}

.masthead {
  grid-area: masthead;
  display: flex;
  flex-wrap: wrap;
  gap: 0.5rem;
  align-items: center;
  padding: 0.6rem 1rem;
  border-bottom: 1px solid var(--border);
}
.masthead .end { --gap: 0.25rem; margin-inline-start: auto; }
.masthead .alert { flex: 1 0 100%; margin: 0; }
.masthead input { flex: 0 1 22rem; width: 22rem; max-width: 100%; }
.wordmark {
  min-width: clamp(18rem, 23vw, 24rem);
  display: flex;
  gap: 0.5rem;
  align-items: center;
  color: var(--foreground);
  font: 700 1.25rem var(--font-heading);
  text-decoration: none;
}
.wordmark svg { color: var(--drift); }

.stage, .browser, .bench { display: flex; flex-direction: column; gap: 1rem; padding: 1rem; overflow-y: auto; }
.stage > *, .browser > *, .bench > * { flex: none; }
.stage { grid-area: stage; padding: 1.25rem 1.5rem; background: var(--paper); }
.stage h1 { font-size: clamp(1.5rem, 2.3vw, 2.3rem); font-weight: 400; line-height: 1.2; overflow-wrap: anywhere; }
.stage h1 .page-link { font-weight: 700; }
.stage hgroup p { margin-top: 0.35rem; }
.stage :is(tr, th) { --row-background: var(--paper); }
.stage :is(table, th) { background: var(--paper); }
.stage tbody tr:hover { --row-background: var(--card); }

.browser { grid-area: browser; border-inline-end: 1px solid var(--border); }
.oddities .muted { font-weight: 400; }
.bench { grid-area: bench; gap: 1.25rem; border-inline-start: 1px solid var(--border); }
.offer { position: relative; --gap: 0.7rem; padding-top: 0.4rem; outline: none; overflow-wrap: anywhere; }
.offer h2 { display: flex; gap: 0.5rem; align-items: center; font: 700 1.45rem var(--font-heading); }
.offer details { padding: 0; border: 0; }
.offer summary { padding-block: 0; font-size: 0.85rem; }
.worklist [role="tabpanel"] { padding-top: 0.5rem; }
.handouts { --gap: 0.4rem; margin-top: 0.6rem; }
.skip:not(:focus) { position: absolute; opacity: 0; pointer-events: none; }
.is-cutting { color: var(--cut); }
.is-held { color: var(--lock); }

.rows { margin: 0; padding: 0; list-style: none; outline: none; }
.rows li { display: flex; gap: 0.4rem; align-items: center; margin: 0; }
.rows li:not(:empty) { padding-block: 2px; }
.rows li > :first-child { flex: 1; min-width: 0; overflow-wrap: anywhere; }
.hint { margin: 0.2rem 0 0; color: var(--muted-foreground); font-size: 0.8rem; }
.drift-names { display: flex; gap: 0.3rem; align-items: center; color: var(--drift); white-space: normal; }
.drift-names svg { flex: none; }
.drift-badge {
  display: inline-flex;
  flex: none;
  gap: 0.15rem;
  align-items: center;
  padding: 0 0.4rem;
  border-radius: 99px;
  background: var(--drift-wash);
  color: var(--drift);
  font-size: 0.72rem;
  font-weight: 600;
}
.eyebrow {
  margin: 0 0 0.5rem;
  color: var(--muted-foreground);
  font: 600 0.72rem var(--font-sans);
  letter-spacing: 0.07em;
  text-transform: uppercase;
}
.page-link { color: var(--foreground); font-weight: 600; text-decoration: none; overflow-wrap: anywhere; }
.page-link:hover { text-decoration: underline; }
.plan-link {
  display: flex;
  gap: 0.5rem;
  align-items: center;
  padding: 0.45rem 0.7rem;
  border: 1px solid var(--border);
  border-radius: var(--radius);
  background: var(--card);
  font-weight: 600;
  text-decoration: none;
}
.plan-link:hover { background: var(--muted); }
.plan-link svg, .plan-link .muted { flex: none; font-weight: 400; }
.plan-name { flex: 1; min-width: 0; overflow-wrap: anywhere; }
.worklist .plan-link { margin-bottom: 0.4rem; }
.page-icon { flex: none; color: var(--muted-foreground); }

@media (max-width: 68rem) {
  .desk {
    grid-template: "masthead masthead" "stage bench" "browser bench" 1fr / minmax(0, 1fr) 20rem;
    height: auto;
    min-height: 100dvh;
  }
  .stage { overflow: clip visible; }
}
/* The page is one column. `one_column` in src/scrolling.stet has to match this query. */
@media (max-width: 48rem) {
  .desk { grid-template: "masthead" "stage" "bench" "browser" 1fr / minmax(0, 1fr); }
  .stage { padding: 1rem; }
  .wordmark { width: 100%; }
  .masthead input { flex: 1; width: 6rem; }
  .browser, .bench { border-inline: 0; }
}
