.reunion { display: grid; grid-template-columns: minmax(0, 1fr); gap: 1.5rem; }
section { display: grid; grid-template-columns: minmax(0, 1fr); gap: 0.6rem; }
.reunion > section, h3 { margin-top: 0.8rem; }
h2 { outline: none; }

.account { display: flex; flex-wrap: wrap; align-items: start; gap: 1.5rem 2.5rem; }
.account section { flex: 3 1 30rem; min-width: 0; }
.account :global(.paper) { flex: 1 1 20rem; }

.welcome, .outlived { font: 1.35rem/1.4 var(--font-heading); }
.fate { color: var(--pilot); font: italic 1.2rem var(--font-heading); }

.choices, .cards {
  display: grid;
  grid-template-columns: repeat(auto-fill, minmax(14rem, 1fr));
  gap: 0.6rem;
  margin: 0;
  padding: 0;
  list-style: none;
}
:is(.choices, .cards) li { display: grid; align-content: start; margin: 0; padding: 0.6rem 0.8rem; border: 1px solid var(--border); border-radius: 10px; background: var(--card); }
:is(.choices, .cards) :is(small, span) { color: var(--muted-foreground); font-size: 0.85rem; }
:is(.choices, .cards) strong { font: 1.15rem/1.4 var(--font-heading); }
.choices .changed { border-color: var(--pilot); }
.choices .changed span { color: var(--pilot); }
.cards strong { color: var(--greeting-card); }
