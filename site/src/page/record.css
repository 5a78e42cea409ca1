.record {
  display: grid;
  grid-template: "potter conversation apprentice" / 1fr 1.3fr 1fr;
  gap: 2rem 3rem;
  margin-top: 2rem;
  padding-top: 2rem;
  border-top: 1px solid var(--rule);
}

.conversation { grid-area: conversation; }
.of-potter { grid-area: potter; }
.of-apprentice { grid-area: apprentice; }

@variant narrow {
  .record { grid-template: "conversation" "potter" "apprentice" / 1fr; }
}

h2 { margin: 0 0 1.25rem; font: italic 1.25rem var(--font-comic); }
h3 { margin: 0 0 0.2rem; font: 600 1.1rem var(--font-comic); }
p, li { margin: 0; }
ol, ul { display: grid; margin: 0; padding: 0; list-style: none; }

.conversation h2, .again { text-align: center; }
.conversation ol { gap: 0.3rem; }
.conversation li { border: 0 solid; border-radius: 0.3rem; background: var(--surface); }
.conversation .potter { justify-self: start; border-color: var(--clay); border-left-width: 3px; }
.conversation .apprentice { justify-self: end; border-color: #6fa8c9; border-right-width: 3px; }
.conversation [aria-current="true"] { outline: 1px solid var(--soft); }

.conversation button {
  display: flex;
  align-items: center;
  gap: 0.6rem;
  padding: 0.35rem 0.6rem 0.35rem 0.8rem;
  border-radius: inherit;
  text-align: start;
  touch-action: manipulation;
  transition: background-color 0.15s;
}

.conversation button:hover { background: var(--rule); }
.sign { flex: none; width: 0.8rem; height: 0.8rem; color: var(--soft); }
.words { font: 1.05rem var(--font-comic); }
.again { margin-top: 0.75rem; font: italic 1rem var(--font-comic); color: var(--soft); }

.history ul { gap: 1.5rem; }
.history li { display: flex; gap: 0.9rem; }
.history p { font: 1rem/1.45 var(--font-comic); color: var(--soft); }
.history small { margin-left: 0.3rem; font: 0.8125rem var(--font-sans); color: var(--soft); }
.history .sore small { color: var(--hurt); }
.history .eased small { color: var(--eased); }
.history .unknown { align-items: center; }

.blank {
  display: grid;
  flex: none;
  place-items: center;
  width: 3rem;
  height: 3rem;
  border: 1px dashed var(--soft);
  border-radius: 50%;
  color: var(--soft);
}
