.line-tools { display: flex; flex-basis: 100%; flex-wrap: wrap; gap: 0.35rem; align-items: center; padding: 0.15rem 0; }

