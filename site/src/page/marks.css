.medal { flex: none; width: var(--medal-size, 3rem); height: var(--medal-size, 3rem); }

.effect { display: flex; align-items: center; gap: 0.3em; font-size: 0.8125rem; color: var(--soft); }
.effect.hurt { color: var(--hurt); }
.effect.eased { color: var(--eased); }
