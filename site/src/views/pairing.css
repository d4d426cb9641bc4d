.legend { margin-inline-start: auto; white-space: nowrap; }
.legend i { display: inline-block; width: 1.1rem; height: 9px; margin: 0 0.3rem 0 0.7rem; border: 1.5px solid var(--primary-text); border-radius: 3px; }
.legend .carried { background: var(--primary-text); }
.legend .missing { border: 1.5px dashed var(--open); background: var(--open-wash); }
.progress { margin-inline-start: 1rem; color: var(--foreground); white-space: nowrap; }

h2 > span { overflow: hidden; text-overflow: ellipsis; white-space: nowrap; }

@media (width < 76rem) {
  .legend { display: none; }
}

@media (width < 62rem) {
  h2 > span { max-width: 100%; white-space: normal; }
  .progress { margin-inline-start: 0; }
}
