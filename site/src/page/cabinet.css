.cabinet {
  --edge: clamp(0.75rem, 2vw, 1.5rem);
  width: min(78rem, 100vw - 1.5rem);
  max-width: none;
  padding: 0 var(--edge) var(--edge);
  scroll-padding-top: 5rem;
}

.cabinet > * { margin: 0; }

header {
  position: sticky;
  top: 0;
  z-index: 1;
  display: flex;
  align-items: center;
  justify-content: space-between;
  gap: 1rem;
  padding-block: 0.75rem;
  background: inherit;
}

hgroup { gap: 0; }
h2, h3, h4, p, li { margin: 0; }
h2 { font: 600 1.3rem var(--font-comic); }
ul, ol { display: grid; margin: 0; padding: 0; list-style: none; }
.found { font: 1.05rem var(--font-comic); color: var(--eased); }
.hint, .set-aside { padding-bottom: 0.75rem; font-size: 0.875rem; color: var(--soft); }
.set-aside { color: var(--hurt); }

/* The bays are boards of a pale wall, in a wooden frame that shows between them. */
.bays {
  display: grid;
  gap: 0.5rem;
  padding: 0.5rem;
  border: 2px solid var(--ink);
  border-radius: 0.4rem;
  background: #8a5a36;
  color: var(--ink);
  outline: none;
}

.bay {
  min-width: 0;
  padding-bottom: 0.75rem;
  overflow: clip;
  background: repeating-linear-gradient(90deg, #0000 0 3.4rem, #0000000d 0 calc(3.4rem + 2px)), #f2d3a8;
  box-shadow: inset 0 0.4rem 0.7rem #0004;
}

.plaque { padding: 0.75rem 0.75rem 0; text-align: center; }
.plaque h3 { font: 600 1.1rem var(--font-comic); }
.plaque p { margin-top: 0.2rem; font: italic 0.875rem/1.25 var(--font-comic); }

.bay ul { grid-template-columns: repeat(auto-fill, minmax(min(17rem, 100%), 1fr)); align-content: start; }

/* A plank runs on to the walls of its bay, though its row isn't full. */
.plank::after {
  content: "";
  display: block;
  height: 0.8rem;
  margin-inline: -100vw;
  border-block: 2px solid var(--ink);
  background: #a9744a;
}

.plank svg { display: block; width: 7.5rem; margin: 0.75rem auto 0; overflow: visible; }
.vacant path { fill: #0000000d; stroke: #8a5a36; stroke-width: 1.5; stroke-dasharray: 4 3; }

.tag {
  margin: 0.5rem 0.5rem 0;
  padding: 0.5rem;
  border-radius: 0.2rem;
  background: #fffdf7;
  box-shadow: 0 1px 3px #0005;
}

.tag h4 { margin-bottom: 0.35rem; font: 600 0.95rem var(--font-comic); text-align: center; }
.tag li { font: 0.875rem/1.3 var(--font-comic); }
.tag .apprentice { color: var(--blue); }
.tag .potter { padding-left: 0.6rem; color: #97401f; }
.in-use { margin-top: 0.35rem; font-size: 0.75rem; color: #5f534c; text-align: center; }

.actions { display: flex; flex-wrap: wrap; gap: 0.25rem; margin-top: 0.5rem; }
.actions button { flex: auto; padding-inline: 0.4rem; font-size: 0.8125rem; background: #f5e9d2; color: var(--ink); }
.actions button:hover:enabled { background: #f2d3a8; }
.actions button:focus-visible { outline-color: var(--ink); }

/* Side by side, the bays' first planks are level. */
@variant wide-shelf {
  .bays { grid-template: auto 1fr / repeat(5, 1fr); row-gap: 0; }
  .bay { display: grid; grid-row: span 2; grid-template: subgrid / minmax(0, 1fr); }
  .vacant .plank { grid-row: 2; }
}
