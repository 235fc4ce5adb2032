.picker { display: grid; gap: 1rem; padding-top: 0.8rem; }
section { display: grid; gap: 0.5rem; }
h3 { font-size: 1.1rem; }

.options { display: grid; grid-template-columns: 1fr 1fr; gap: 0.4rem; }
button { display: grid; align-content: center; justify-content: stretch; gap: 0; height: auto; min-height: 3rem; padding: 0.35rem 0.6rem; line-height: 1.25; text-align: left; white-space: normal; }
button small { color: var(--muted-foreground); font-weight: 400; }
.options button[aria-pressed="true"] { background: var(--greeting-card); color: var(--space); }
button[aria-pressed="true"] small { color: inherit; }

dl { display: block; font-size: 0.85rem; }
dt { color: var(--muted-foreground); }
dd { margin: 0; color: var(--greeting-card); }
dd + dt { margin-top: 0.3rem; }
.sent-since { max-height: 6rem; overflow-y: auto; }
