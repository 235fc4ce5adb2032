/* The padding leaves room for the zoom buttons. */
.chart { display: block; width: 100%; padding-bottom: 2.8rem; background: var(--space); }

text { fill: var(--muted-foreground); font-size: 14px; text-anchor: middle; }
.unit { text-anchor: start; }
.age { fill: var(--twin); font-size: 12px; }
.landfall { fill: #fff; font-size: 15px; paint-order: stroke; stroke: var(--space); stroke-width: 5; }

.rule { stroke: var(--grid); }
.rule.home { stroke: var(--twin); stroke-width: 3; }
.voyage { fill: none; stroke: #fff; stroke-width: 2.5; stroke-linejoin: round; }

.aimed { cursor: pointer; }
.light { stroke: var(--tone); stroke-width: 1.4; opacity: 0.8; }
.traveling .light { stroke-dasharray: 5 5; }
.lit .light { stroke-width: 3.5; opacity: 1; }

.crossing { fill: #ff8fb8; }
circle.lit { fill: #fff; stroke: #ff8fb8; stroke-width: 8; paint-order: stroke; pointer-events: none; }

.legend {
  display: flex;
  flex-wrap: wrap;
  justify-content: center;
  gap: 0.2rem 1.4rem;
  margin: 0;
  padding: 0.6rem 1rem;
  list-style: none;
  color: var(--muted-foreground);
  font-size: 0.85rem;
}
.legend li { display: flex; align-items: center; gap: 0.45rem; margin: 0; }
.legend li::before { content: ""; width: 1.3rem; border-top: 2px solid var(--tone, #fff); }
.legend .dashed::before { border-top: 2px dashed; }
.legend .dot::before { width: 9px; height: 9px; border: 0; border-radius: 50%; background: #ff8fb8; }

@media (max-width: 600px) {
  text, .landfall { font-size: 24px; }
  .year { translate: 0 6px; }
  .age { display: none; }
}
