@import "stet/look";
@import "./comic.css";

/* The layouts need Tailwind's `@variant`. Its theme brings that without its classes or styles. */
@import "tailwindcss/theme.css" layer(theme);
@import "./layouts.css";

@palette { color: #e6ae43; gray: warm }

:root { --font-heading: var(--font-comic); }

/* The whole room takes the color of the side that you're on. */
.room {
  --surface: #3a2823;
  --text: #f8f0e4;
  --rule: #ffffff24;
  --soft: #cdc3b8;
  --hurt: #ffa69c;
  --eased: #f9dc8a;
  --gutter: clamp(0.75rem, 2vw, 2rem);
  min-height: 100dvh;
  padding: 0 var(--gutter) 3rem;
  background-color: #2e1d18;
  color: var(--text);
  transition: background-color 0.9s;
}

.room.side-apprentice { --surface: #1f353b; --soft: #b9cacb; background-color: #14282e; }
.room > :is(header, main) { max-width: 96rem; margin-inline: auto; }

.masthead { display: flex; align-items: center; gap: 0.25rem; height: 4rem; }
.masthead h1 { margin: 0 auto 0 0; font-size: clamp(1.2rem, 3vw, 1.7rem); font-weight: 500; }

/* A toast goes over the title, since Back and Next are at the foot. */
.toasts { --toasts-inset: 0.25rem auto auto var(--gutter); width: auto; }

.table { display: grid; grid-template-columns: minmax(0, 1fr) 23rem; gap: 1.5rem; }

/* However long a turn is, the desk ends on the first screen. */
@variant wide {
  .table > section { max-height: calc(100svh - 4.5rem); }
}

/* On a phone or in a narrow window, the ring and the desk share the first screen. */
@variant narrow {
  .masthead { height: 2.5rem; }
  .table { display: flex; flex-direction: column; gap: 0; height: clamp(32rem, 100svh - 2.75rem, 54rem); }
  .table > div { display: contents; }
}

/* The narrowest phone has to keep the title on one line. */
@variant tiny-phone {
  .masthead { gap: 0; }
  .masthead > button { padding-inline: 0.5rem; }
}

/* On a short phone, the narrator makes way for the cat's answer, or the note that no change is left. */
@variant short-phone {
  .table:has(.cat p, .choice:disabled) .narrator { display: none; }
}

/* Held sideways, the desk stands beside the ring and the title, and has the whole height. */
@variant sideways {
  .room { --desk-width: min(26rem, 50vw); }
  .masthead { padding-right: var(--desk-width); }
  .masthead .wide-only { display: none; }

  .table {
    display: grid;
    grid-template: minmax(0, 1fr) / minmax(0, 1fr) var(--desk-width);
    gap: var(--gutter);
    height: max(100svh - 2.75rem, 15rem);
  }

  .table > div { display: flex; flex-direction: column; justify-content: center; }
  .table > section { margin-top: -2.25rem; }
}

/* A mid-sized window never crops the twist. If it's too short for that, the desk stands beside it. */
@variant mid-beside {
  .table {
    display: grid;
    grid-template: minmax(0, 1fr) / minmax(0, 1fr) 20rem;
    gap: var(--gutter);
    height: min(100svh - 3.25rem, 34rem);
  }

  .table > div { display: block; }
}

@variant mid-stacked {
  .table { height: min(100svh - 3.25rem, 60vw + 26rem); }
}

@page { size: landscape; margin: 10mm; }

@media print {
  .room:has(.cut-out) > :is(header, main) { display: none; }

  .room, .room.side-apprentice {
    --surface: white;
    --text: var(--ink);
    --soft: var(--ink);
    --hurt: var(--ink);
    --eased: var(--ink);
    min-height: 0;
    padding: 0;
    background: none;
    transition: none;
  }
}
