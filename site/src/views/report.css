.report {
  --background: var(--card);
  display: grid;
  grid-template-columns: minmax(0, 1fr);
  gap: 1.25rem;
  max-width: 68rem;
  margin: 0.5rem auto 2rem;
  padding: clamp(1rem, 4vw, 2.75rem);
  border: 1px solid var(--border);
  border-radius: 10px;
  background: var(--card);
}

header { display: flex; flex-wrap: wrap; gap: 1rem; justify-content: space-between; align-items: end; }
header h2 { margin: 0; font-size: 2rem; }
.kicker { color: var(--primary-text); font-size: 0.75rem; font-weight: 700; letter-spacing: 0.08em; text-transform: uppercase; }
.actions { display: flex; flex-wrap: wrap; gap: 0.5rem; }

.draft {
  display: flex;
  flex-wrap: wrap;
  gap: 0.5rem;
  justify-content: space-between;
  align-items: center;
  max-width: none;
  margin: 0;
  padding: 0.55rem 0.9rem;
  border: 1px dashed var(--open);
  border-radius: 8px;
  background: var(--open-wash);
}

.attendance p { max-width: none; margin: 0; }

.action-table :global(tr) { --row-background: var(--card); }
.action-table :global(td) { padding-block: 0.55rem; vertical-align: top; white-space: normal; }
.named { display: grid; grid-template-columns: minmax(1.6rem, auto) 1fr; gap: 0.4rem; font-weight: 600; }
.named b, .listed b { color: var(--muted-foreground); }

.grouping { justify-self: start; }
.listed { margin: 0.3rem 0 0 2rem; padding: 0; list-style: none; font-weight: 400; }
.listed li { margin: 0; }
.listed button { display: grid; grid-template-columns: minmax(1.6rem, auto) 1fr; gap: 0.4rem; align-items: baseline; padding-block: 0.1rem; }
.listed button:hover span { text-decoration: underline; }

.voters { display: block; color: var(--muted-foreground); font-size: 0.85em; }
.outcome { width: auto; }

.carried { display: grid; gap: 0.75rem; margin-top: 1rem; }
.carried h2 { margin: 0; font-size: 1.4rem; }
.carried ol { margin: 0; padding: 0; list-style: none; }
.carried li { display: flex; gap: 1rem; justify-content: space-between; align-items: baseline; margin: 0; padding: 0.55rem 0; border-top: 1px solid var(--border); break-inside: avoid; }
.carried small { display: block; }

/* Here each row is a card, which needn't list what it doesn't have. */
@media screen and (width < 40rem) {
  .action-table :global(td) { padding-block: 0.1rem; }
  .action-table :global(td):has(.fact.blank) { display: none; }
}

@media print {
  .report { max-width: none; margin: 0; padding: 0; border: 0; }
  .actions, .grouping, .draft button { display: none; }
}
