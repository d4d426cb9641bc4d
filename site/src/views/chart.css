.chart {
  display: grid;
  grid-template: auto minmax(4.5rem, 1fr) auto / auto minmax(0, 1fr);
  column-gap: 0.75rem;
  height: 100%;
  padding: 0.75rem 0.9rem 0.6rem;
}

.axis { padding-top: 0.25rem; color: var(--muted-foreground); font-size: 0.72rem; line-height: 1.2; text-align: end; }
.axis.bottom { align-self: end; }

.stops { display: grid; grid-auto-columns: minmax(0, 1fr); grid-auto-flow: column; }

.stop {
  display: block;
  width: auto;
  min-height: 0;
  margin: 0 2px;
  padding: 0.1rem 0;
  overflow: hidden;
  border: 1px solid transparent;
  border-radius: 5px;
  background: color-mix(in srgb, var(--tone) 14%, var(--card));
  color: var(--tone);
  font-size: 0.8rem;
  font-weight: 700;
  text-align: center;
}

.stop.tone-open, .stop.unlisted { border: 1px dashed var(--tone); }
.stop.tone-open { background: var(--open-wash); }
.stop.lit, .stop:hover { background: var(--tone); color: var(--card); }

.ribbons { width: 100%; height: 0; min-height: 100%; }
.ribbon { fill: var(--tone); }
.ribbon path { opacity: 0.2; transition: opacity 0.15s; }
.ribbon.lit path { opacity: 0.55; }
.ribbon rect { stroke: var(--card); stroke-width: 1; vector-effect: non-scaling-stroke; }
.ribbon.pull path { fill: none; opacity: 0.8; stroke: var(--tone); stroke-width: 1.5; stroke-dasharray: 3 3; vector-effect: non-scaling-stroke; }

.track { position: relative; height: calc(var(--levels) * 11px + 16px); }

.tenure {
  position: absolute;
  top: calc(var(--depth) * 11px + 7px);
  height: 9px;
  border: 1.5px solid var(--purpose);
  border-radius: 3px;
}

.ended-carried { background: var(--purpose); }
.ended-unrecorded, .ended-unclear { border-color: var(--open); border-style: dashed; background: var(--open-wash); }

input {
  position: absolute;
  top: -3rem;
  box-sizing: content-box;
  height: calc(100% + 3rem);
  margin: 0;
  padding: 0;
  opacity: 0;
  appearance: none;
  cursor: ew-resize;
}

input::-webkit-slider-thumb { width: 1px; height: 5rem; border: 0; appearance: none; }
input::-moz-range-thumb { width: 1px; height: 5rem; border: 0; }

.needle { scroll-margin-inline: 4rem; position: absolute; top: -12px; bottom: 4px; width: 2px; margin-left: -1px; background: var(--foreground); pointer-events: none; }

.needle::after {
  position: absolute;
  bottom: -6px;
  left: -5px;
  width: 12px;
  height: 12px;
  border-radius: 50%;
  background: var(--foreground);
  content: "";
}

input:focus-visible + .needle::after { outline: 2px solid var(--ring); outline-offset: 2px; }
