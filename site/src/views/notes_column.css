.lines { margin: 0; padding: 0 0.4rem 0.6rem; list-style: none; }
.lines > li { margin: 0; }

h3 {
  margin: 0.6rem 0.5rem 0.15rem 2.1rem;
  color: var(--primary-text);
  font: 600 0.95rem var(--font-heading);
}

.line { display: grid; grid-template-columns: 1.6rem auto minmax(0, 1fr); gap: 0.5rem; border-radius: 6px; }
.line.lit { background: var(--highlight); scroll-margin: 3rem; }
.line-number { padding-top: 0.45rem; color: var(--muted-foreground); font-size: 0.7rem; text-align: end; }

/* Each pending motion is a bar down the margin, from where it's moved to where it ends. */
.bars { display: flex; gap: 3px; min-width: 21px; }
.bars i { width: 5px; background: var(--purpose); }
.bars .begins { margin-top: 0.45rem; border-radius: 3px 3px 0 0; }
.bars .ends { margin-bottom: 0.45rem; border-bottom-left-radius: 3px; border-bottom-right-radius: 3px; }

.body { display: flex; flex-wrap: wrap; gap: 0.2rem 0.3rem; align-items: baseline; padding: 0.28rem 0.4rem 0.28rem 0; }
.text { width: auto; max-width: 100%; user-select: text; margin-inline-end: 0.25rem; font-size: 0.9rem; text-align: start; overflow-wrap: anywhere; }

.event {
  width: auto;
  max-width: 100%;
  padding: 0 0.45rem;
  border: 1px solid color-mix(in srgb, var(--purpose) 45%, transparent);
  border-radius: 1rem;
  color: var(--purpose);
  font-size: 0.72rem;
  font-weight: 600;
  line-height: 1.55;
}

.is-carried { background: var(--purpose); color: var(--card); }
.is-lost { background: color-mix(in srgb, var(--purpose) 12%, transparent); }
.is-pulled { --purpose: var(--foreground); }
.is-doubtful { --purpose: var(--open); border-style: dashed; border-color: var(--open); background: var(--open-wash); }
.is-remark { border-color: var(--border); font-weight: 400; }
.event[aria-current=true] { outline: 2px solid var(--foreground); outline-offset: 1px; }
