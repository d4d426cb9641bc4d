.ruling { width: 38rem; max-width: calc(100vw - 2rem); }
h2 { margin: 0; font-size: 1.3rem; overflow-wrap: anywhere; }

.evidence { display: grid; gap: 0.25rem; max-height: 11rem; overflow: auto; padding: 0.7rem 0.9rem; border-radius: 8px; background: var(--paper); }
.evidence p { margin: 0; font-size: 0.87rem; }
.finding { font-weight: 600; }
.cited { display: grid; grid-template-columns: 1.5rem 1fr; align-items: baseline; }

fieldset { display: flex; flex-flow: row wrap; gap: 0.4rem; }

fieldset label {
  display: flex;
  gap: 0.4rem;
  align-items: center;
  padding: 0.3rem 0.65rem;
  border: 1px solid var(--border);
  border-radius: 6px;
  color: var(--tone);
  font-size: 0.87rem;
  cursor: pointer;
}

fieldset label:has(:checked) { border-color: var(--tone); background: color-mix(in srgb, var(--tone) 12%, transparent); }
