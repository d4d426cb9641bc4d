.shelved { display: grid; }

.welcome { display: flex; flex-wrap: wrap; gap: 0.4rem 1rem; justify-content: space-between; align-items: center; }
.welcome p { flex: 1 1 20rem; max-width: none; margin: 0; color: var(--muted-foreground); font-size: 0.9rem; }
.welcome strong { color: var(--foreground); }

@media print {
  .welcome { display: none; }
}
