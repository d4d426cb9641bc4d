.questions { margin: 0; padding: 0; list-style: none; outline: none; }
.question { display: grid; gap: 0.35rem; margin: 0; padding: 0.7rem 0.9rem 0.8rem; }
.question + .question { border-top: 1px solid var(--border); }

h3 { margin: 0; font: 600 0.95rem/1.3 var(--font-sans); overflow-wrap: anywhere; }

h3 small {
  display: block;
  color: var(--open);
  font-size: 0.68rem;
  font-weight: 700;
  letter-spacing: 0.06em;
  text-transform: uppercase;
}

p { margin: 0; color: var(--muted-foreground); font-size: 0.83rem; line-height: 1.4; overflow-wrap: anywhere; }
.answers { display: flex; flex-wrap: wrap; gap: 0.35rem; margin-top: 0.15rem; }
.answers .named { max-width: 100%; height: auto; white-space: normal; text-align: start; }
.link { font-size: inherit; }

.all-clear { display: grid; gap: 0.8rem; justify-items: center; padding: 2.5rem 1rem; text-align: center; }
.all-clear :global(svg) { width: 2.75rem; height: 2.75rem; color: var(--approved); stroke-width: 1.4; }
