.stage {
  --small-panel: clamp(13rem, min(66cqw, 31svh), 17rem);
  container-type: inline-size;
  overflow: clip;
  user-select: none;
}

/* The font size is the width of a panel, and the ring is about 2.6 by 1.5 panels. */
.stand {
  position: relative;
  height: 1.62em;
  cursor: grab;
  touch-action: pan-y pinch-zoom;
  font-size: min(37.5cqw, max(16rem, (100dvh - 12rem) / 1.62));
  background: radial-gradient(1.4em 0.34em at 50% 1.27em, #0009 40%, transparent);
}

.stand.dragging { cursor: grabbing; }

/* On a phone the sides of the ring run off the screen, so that the front is large enough to read. */
@variant small-stage {
  .stand { margin-top: -0.08em; font-size: var(--small-panel); }
}

@variant narrow {
  .stage { margin-inline: calc(-1 * var(--gutter)); }
}

/* Any larger window shows the ring's whole height. */
@variant window {
  .stage { flex: none; }
  .stand { margin-top: 0; }
}

/* A mid-sized one leaves room for the narrator and the desk, in case that's under the ring. */
@variant mid {
  .stand { font-size: clamp(13rem, (100svh - 27rem) / 1.62, 37.5cqw); }
}

/* Where a phone's desk needs the room, the back of the ring gives way first, and the front never does. */
@variant phone {
  .stage {
    display: flex;
    flex: 0 100000 auto;
    flex-direction: column;
    justify-content: flex-end;
    min-height: calc(1.1 * var(--small-panel));
  }

  .stand { flex: none; }
}
