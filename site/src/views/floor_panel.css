header { display: flex; align-items: center; padding: 0.4rem 0.5rem 0 0.9rem; }
h2 { flex: 1; margin: 0; font-size: 1.15rem; }
.happening { margin: 0 0.9rem; color: var(--muted-foreground); font-size: 0.78rem; }
.room { flex: none; max-height: 3.9em; overflow: auto; margin: 0 0.9rem; color: var(--muted-foreground); font-size: 0.78rem; line-height: 1.3; }
.room strong { color: var(--approved); }
.room.short strong { color: var(--lost); }

.pile { display: grid; gap: 3px; align-content: safe end; margin: 0; padding: 0.35rem 0.7rem 0.7rem; list-style: none; }
.pile .nothing { margin: 0; padding: 2rem 0; font-size: 0.9rem; }

.motion {
  display: grid;
  grid-template-columns: minmax(0, 1fr) auto;
  align-items: baseline;
  margin: 0 0 0 calc(var(--depth) * 0.7rem);
  padding: 0.2rem 0.55rem;
  border-radius: 5px;
  background: color-mix(in srgb, var(--purpose) 12%, var(--card));
  font-size: 0.78rem;
  line-height: 1.3;
}

.motion strong { overflow: hidden; color: var(--purpose); text-overflow: ellipsis; white-space: nowrap; }
.motion small { font-size: 0.7rem; }
.motion span { grid-column: 1 / -1; overflow: hidden; text-overflow: ellipsis; white-space: nowrap; }
.motion:first-child { background: var(--purpose); }
.motion:first-child * { color: var(--card); }

@media (prefers-reduced-motion: no-preference) {
  .motion { animation: land 0.2s ease-out; }
}

@keyframes land {
  from { opacity: 0; translate: 0 -0.6rem; }
}
