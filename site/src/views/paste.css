.paste {
  display: grid;
  grid-template-columns: 2fr 3fr 19rem;
  gap: 1.25rem;
  height: 100%;
}

.sheet {
  display: grid;
  grid-template-rows: auto 1fr auto;
  gap: 0.5rem;
  min-height: 0;
}

.sheet-title, h2 { font: 600 1.15rem var(--font-heading); }

textarea {
  field-sizing: fixed;
  width: 100%;
  height: 100%;
  max-height: none;
  min-height: 18rem;
  padding: 1rem 1.1rem;
  background: var(--card);
  line-height: 1.6;
  resize: none;
}

textarea::placeholder { font-style: italic; }

.guide { display: flex; flex-direction: column; gap: 0.9rem; min-height: 0; padding: 0 0.25rem 0.25rem; }
.guide dl { display: block; overflow: auto; margin: 0; font-size: 0.9rem; }
.guide button { flex: none; }
.guide dt { margin-top: 0.7rem; color: var(--foreground); font-weight: 600; }
.guide dt:first-child { margin-top: 0; }
.guide dd, .guide p { margin: 0; color: var(--muted-foreground); font-size: 0.9rem; }

@media (width < 62rem) {
  .paste { grid-template-columns: 1fr; height: auto; }
}
