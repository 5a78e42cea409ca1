/* The ring has no size of its own. Everything hangs from the middle of the panel in front. */
.ring { position: absolute; left: 50%; bottom: 0.58em; width: 0; height: 0; isolation: isolate; }
.ring > * { position: absolute; max-width: none; }

.slice { height: 1em; transform-origin: 0 0; background: var(--paper); will-change: transform; }
.slice svg { display: block; width: 100%; height: 100%; }

.edges { left: -2em; top: -2em; width: 4em; height: 4em; filter: brightness(0.65); }
.edges path { fill: var(--paper); stroke: var(--paper); stroke-width: 0.003; }

.front { left: -0.5em; top: -0.5em; width: 1em; height: 1em; z-index: 1001; }
