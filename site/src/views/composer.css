.composer { width: min(68rem, 100vw - 1rem); max-width: none; }

form { display: grid; grid-template-columns: minmax(0, 1fr) 22rem; gap: 1rem 2rem; align-items: start; }
hgroup { grid-column: 1 / -1; }
.draft { display: grid; gap: 0.9rem; }

.buttons { align-self: end; }

.contents { grid-row: span 2; }
.contents :global([role="tablist"]) { margin: 0; }
.contents :global([role="tabpanel"]) { margin: 0; padding: 0; }
ul { margin: 0; padding: 0; list-style: none; }
#fold { margin-block: 0.4rem; color: var(--muted-foreground); }

li {
  display: grid;
  grid-template-columns: 1.1fr 1fr 1fr;
  gap: 0.3rem 0.5rem;
  align-items: center;
  margin: 0;
  padding: 0.4rem 0;
  border-top: 1px solid var(--border);
  color: #8d99c2;
}
li small { display: block; color: inherit; }
li button { height: auto; min-height: 2rem; white-space: normal; }
li:not(.timely) button { background: none; color: inherit; }
.timely { color: var(--foreground); }
.timely small { color: var(--twin); }
.matters li button[aria-pressed="true"] { background: var(--pilot); color: var(--space); }

/* The letter that's being answered stays put while the form scrolls. */
.answering { position: sticky; top: 0; z-index: 1; overflow-y: auto; border-radius: 4px; }

@media (width > 900px) {
  .composer:has(.answering) { width: min(86rem, 100vw - 1rem); }
  form:has(.answering) { grid-template-columns: minmax(0, 4fr) minmax(0, 6.5fr) minmax(0, 3.5fr); column-gap: 1.5rem; }
  .answering { grid-row: span 2; max-height: calc(100dvh - 11rem); }
}

@media (max-width: 900px) {
  form { display: flex; flex-direction: column; align-items: stretch; }
  .draft { display: contents; }
  hgroup, .answering, label { order: -1; }
  .composer { scroll-padding-bottom: 5rem; }
  .composer:has(.answering) { scroll-padding-top: calc(38dvh + 2.5rem); }
  /* The shadow hides what has scrolled past the letter, apart from the heading. */
  .answering { max-height: 38dvh; box-shadow: 0 -1rem 0 1.5rem var(--popover); }
  hgroup { z-index: 2; }
  .answering :global(.paper) { padding: 1rem 1rem 0.6rem; font-size: 0.95rem; line-height: 1.3; }
  .answering :global(.signature) { display: inline; margin-left: 0.4rem; font-size: 1.2rem; }
  .answering :global(.photo) { display: none; }
  .buttons {
    position: sticky;
    bottom: 0;
    align-self: stretch;
    padding-top: 0.6rem;
    border-top: 1px solid var(--border);
    background: var(--popover);
    box-shadow: 0 2rem var(--popover);
  }
  li { grid-template-columns: 1fr 1fr; }
  li div { grid-column: 1 / -1; display: flex; justify-content: space-between; align-items: baseline; gap: 0.5rem; }
}
