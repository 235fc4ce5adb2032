.composer { width: min(68rem, 100vw - 1rem); max-width: none; }

form { display: grid; grid-template-columns: minmax(0, 1fr) 22rem; gap: 1rem 2rem; align-items: start; }
hgroup { grid-column: 1 / -1; }
.draft { display: grid; gap: 0.9rem; }

.buttons { align-self: end; }

.matters { grid-row: span 2; }
ul { margin: 0; padding: 0; list-style: none; }
#fold { margin-block: 0.4rem; color: var(--muted-foreground); }

li {
  display: grid;
  grid-template-columns: 1.1fr 1fr 1fr;
  gap: 0.3rem 0.5rem;
  align-items: center;
  margin: 0;
  padding: 0.4rem 0;
  border-top: 1px solid var(--border);
  color: #8d99c2;
}
li small { display: block; color: inherit; }
li button { height: auto; min-height: 2rem; white-space: normal; }
li:not(.timely) button { background: none; color: inherit; }
.timely { color: var(--foreground); }
.timely small { color: var(--twin); }
.matters li button[aria-pressed="true"] { background: var(--pilot); color: var(--space); }

@media (max-width: 900px) {
  form { display: flex; flex-direction: column; align-items: stretch; }
  .draft { display: contents; }
  hgroup, label { order: -1; }
  .buttons {
    position: sticky;
    bottom: 0;
    align-self: stretch;
    padding-top: 0.6rem;
    border-top: 1px solid var(--border);
    background: var(--popover);
    box-shadow: 0 2rem var(--popover);
  }
  li { grid-template-columns: 1fr 1fr; }
  li div { grid-column: 1 / -1; display: flex; justify-content: space-between; align-items: baseline; gap: 0.5rem; }
}
