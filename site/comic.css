/* The comic's inks. Berit's side of the paper is warm, and Jun's is cool. */
:root {
  --ink: #2b2220;
  --clay: #c2603a;
  --blue: #2f5f9e;
  --ochre: #e6ae43;
  --font-comic: "Iowan Old Style", Charter, Georgia, "Liberation Serif", serif;
}

.side-potter { --paper: #fbeedb; --wall: #f2d3a8; --shade: #dfae7c; --wood: #a9744a; }
.side-apprentice { --paper: #e7f2ee; --wall: #b9d8d3; --shade: #8db8b8; --wood: #5f8a91; }
.potter { --coat: var(--clay); --hair: #dcd8d2; --skin: #f3c5a0; }
.apprentice { --coat: #3d6f8e; --hair: #33292b; --skin: #dca377; }

.panel, .drawing {
  fill: none;
  stroke: var(--ink);
  stroke-width: 2.5;
  stroke-linecap: round;
  stroke-linejoin: round;
}

.paper { fill: var(--paper); stroke: none; }
.wall { fill: var(--wall); stroke: none; }
.frame { stroke-width: 3.5; }
.fine { stroke-width: 1.5; }
.ink { fill: var(--ink); }
.white { fill: #fffdf7; }
.linen { fill: #f5e9d2; }
.ochre { fill: var(--ochre); }
.clay { fill: var(--clay); }
.blue { fill: var(--blue); }
.glaze { fill: var(--glaze, #7fa3bd); }
.sea { fill: #5d93b3; }
.wood { fill: var(--wood); }
.shade { fill: var(--shade); }
.sun { fill: var(--ochre); stroke: none; }
.glow { fill: var(--paper); stroke: none; }
.shine { stroke: #fffdf7; }
.tail { stroke-width: 6; }
.cat-eyes { stroke: var(--ochre); stroke-width: 3.5; }
.mirrored { transform: translate(400px, 0) scale(-1, 1); }

.skin { fill: var(--skin); }
.hair { fill: var(--hair); }
.coat { fill: var(--coat); }
.sleeve { stroke: var(--coat); stroke-width: 22; }
.sleeve-edge { stroke-width: 27; }
.eyes { stroke-width: 5.5; }
.blush { fill: #e2674f; opacity: 0.45; stroke: none; }
.head-hurt { transform: translate(0, 5px) rotate(9deg); }
.head-eased { transform: rotate(-6deg); }

.lettering {
  fill: var(--ink);
  stroke: none;
  font-family: var(--font-comic);
  text-rendering: geometricPrecision;
}

.speech { font-size: 24px; text-anchor: middle; }

.thought text { font-size: 19px; font-style: italic; text-anchor: middle; }
.caption { fill: var(--paper); stroke-width: 3.5; }
.thought.eased .caption { fill: #f9dc8a; }
.thought.hurt .caption { fill: #5a2026; }
.thought.hurt text { fill: #fff3e6; }
