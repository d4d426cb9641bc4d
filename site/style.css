@import "stet/look";

@palette { color: #24476b; gray: warm }

:root {
  --radius: 8px;
  --font-heading: "Iowan Old Style", "Palatino Linotype", Palatino, Georgia, "Liberation Serif", serif;
  --paper: light-dark(#f5f1e8, #161512);

  /* What became of an item. */
  --approved: light-dark(#1d6f42, #6fcf97);
  --lost: light-dark(#a8322a, #f2938a);
  --later: light-dark(#5b49a8, #b7a9f5);
  --quiet: light-dark(#686258, #aaa397);
  --open: light-dark(#8f5400, #f3bd5c);
  --open-wash: light-dark(#fff3d6, #3a2d12);
  --highlight: light-dark(#e6eef7, #24303d);
}

body { background: var(--paper); }
h2 { font-family: var(--font-heading); }

.tone-approved { --tone: var(--approved); }
.tone-lost { --tone: var(--lost); }
.tone-later { --tone: var(--later); }
.tone-quiet { --tone: var(--quiet); }
.tone-open { --tone: var(--open); }

.purpose-main, .purpose-bundle, .purpose-regrouped { --purpose: light-dark(#24476b, #93bbe6); }
.purpose-amendment { --purpose: light-dark(#a63a78, #f09ccb); }
.purpose-delay { --purpose: var(--later); }
.purpose-reopening { --purpose: light-dark(#0d6f78, #6fd0d9); }
.purpose-procedure, .purpose-none { --purpose: var(--quiet); }

.stamp {
  display: inline-block;
  padding: 0.05rem 0.45rem;
  border: 1px solid transparent;
  border-radius: 4px;
  background: color-mix(in srgb, var(--tone) 12%, transparent);
  color: var(--tone);
  font-size: 0.75rem;
  font-weight: 600;
  white-space: nowrap;
}

.stamp.tone-open { border: 1px dashed var(--open); background: var(--open-wash); }

/* The frame. */
.app { display: grid; grid-template: auto minmax(0, 1fr) / minmax(0, 1fr); min-height: 100dvh; }
.app > main { display: flex; flex-direction: column; gap: 0.75rem; min-height: 0; padding: 0.85rem 1.25rem; }
.screen { flex: 1; min-height: 0; margin: 0; padding: 0; }

.bar {
  display: grid;
  grid-template-columns: 1fr auto 1fr;
  gap: 0 1rem;
  align-items: center;
  padding: 0.5rem 1.25rem;
  border-bottom: 1px solid var(--border);
  background: var(--card);
}

.bar h1 { display: flex; gap: 0.55rem; align-items: center; margin: 0; font-size: 1.3rem; white-space: nowrap; }
.bar h1 svg, .bar h1 em { color: var(--primary-text); font-weight: 400; }
.bar [role=tablist] { margin: 0; }
.count { padding: 0 0.4rem; border-radius: 1rem; background: var(--open-wash); color: var(--open); font-size: 0.75rem; font-weight: 700; }
.tools { display: flex; gap: 0.25rem; justify-content: end; align-items: center; min-width: 0; }

/* A titled panel whose list scrolls. */
.column {
  display: flex;
  flex-direction: column;
  min-width: 0;
  min-height: 0;
  border: 1px solid var(--border);
  border-radius: 10px;
  background: var(--card);
}

.column > h2 {
  display: flex;
  gap: 0.5rem;
  justify-content: space-between;
  align-items: baseline;
  margin: 0;
  padding: 0.55rem 0.9rem;
  border-bottom: 1px solid var(--border);
  font-size: 1.15rem;
}

.column > h2 small { color: var(--muted-foreground); font: 400 0.78rem var(--font-sans); letter-spacing: 0; }
.scroll { position: relative; flex: 1; min-height: 0; overflow: auto; }
.nothing { padding: 1.5rem 1rem; color: var(--muted-foreground); text-align: center; }

.pairing {
  display: grid;
  grid-template: 13.75rem minmax(0, 1fr) / minmax(0, 5fr) minmax(0, 8fr) minmax(0, 5fr);
  gap: 0.85rem;
  height: 100%;
}

.course { grid-column: span 2; }

/* With room enough, the page fills the window and each column scrolls by itself. */
@media screen and (width >= 62rem) {
  .fills-window { height: 100dvh; min-height: 42rem; }
}

@media (width < 62rem) {
  .app > main { padding: 0.75rem; }
  .bar { grid-template-columns: 1fr auto; padding: 0.5rem 0.75rem; }
  .bar h1 { font-size: 1.05rem; }
  .bar [role=tablist] { grid-area: 2 / 1 / 3 / 3; }
  .pairing { grid-template: none / minmax(0, 1fr); height: auto; }
  .course { order: -3; grid-column: auto; }
  .course > h2, .course > h2 span { flex-direction: column; display: flex; gap: 0; }
  .floor { order: -2; height: 13.75rem; }
  .to-resolve { order: -1; }
}

@media print {
  body { background: none; }
  .bar { display: none; }
  .app { display: block; }
  .app > main { padding: 0; }
}
