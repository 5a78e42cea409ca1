p, h3 { margin: 0; }

.said { font-size: 0.875rem; color: var(--soft); }
.said :is(q, strong) { display: block; font: 1.2rem/1.3 var(--font-comic); color: var(--text); }
.said .gist { font-style: italic; }

.choices { display: grid; gap: 0.5rem; }
.choices h3 { font-size: 0.875rem; font-weight: 400; color: var(--soft); }

.choice {
  display: grid;
  grid-template-columns: 1fr;
  gap: 0.1rem;
  width: 100%;
  padding: 0.65rem 1rem;
  border: 1px solid var(--rule);
  border-radius: 1.1rem 1.1rem 1.1rem 0.2rem;
  text-align: start;
  transition: background-color 0.15s;
}

.choice:hover:enabled { background: var(--rule); }
.choice:disabled { opacity: 0.5; }

.choice[aria-pressed="true"]:enabled {
  --soft: #5f534c;
  --hurt: #a3262e;
  --eased: #795500;
  background: #fffdf7;
  color: var(--ink);
}

.words { font: 1.15rem/1.3 var(--font-comic); }
.notes { display: flex; justify-content: space-between; gap: 0.5rem; }
.as-before { font-size: 0.8125rem; font-style: italic; color: var(--soft); }
.footnotes { display: contents; }
.allowance, .untouched { font-size: 0.875rem; color: var(--soft); }

.touched {
  display: grid;
  grid-template-columns: auto 1fr;
  align-items: center;
  gap: 0.5rem 0.75rem;
  padding: 0.9rem 1rem;
  border-radius: 0.75rem;
  background: #f9dc8a;
  color: var(--ink);
}

.touched.hurt { background: #6b242b; color: #fff3e6; }
.touched h3 { font: 600 1.15rem var(--font-comic); }
.touched p { grid-column: 1 / -1; font: 1rem/1.4 var(--font-comic); }

@variant compact {
  .said :is(q, strong) { display: inline; font-size: 1.05rem; }
  .choices { gap: 0.35rem; }
  .choices h3 { display: none; }
  .choice { min-height: 2.75rem; padding-block: 0.3rem; gap: 0; }
  .words { font-size: 1.05rem; }
  .notes { line-height: 1.2; }
  .touched { gap: 0.25rem 0.6rem; padding: 0.6rem 0.8rem; }
}

@variant narrow {
  .said, .allowance { line-height: 1.2; }
  .footnotes { display: flex; flex-wrap: wrap; align-items: center; gap: 0.25rem 0.5rem; }
  .allowance { flex: 1 1 12rem; font-size: 0.8125rem; }
  .choices { gap: 0.25rem; }
  .choice { align-content: center; padding-block: 0.1rem; }
  .touched { --medal-size: 1.75rem; gap: 0.1rem 0.6rem; padding-block: 0.35rem; }
  .touched p { font-size: 0.9rem; line-height: 1.25; }
}
