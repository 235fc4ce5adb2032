@import "stet/look";

@palette { color: #f4b860; gray: cool }

/* Amber always stands for the twin, blue for the pilot, and pink for a card. */
:root {
  --twin: #f4b860;
  --pilot: #7fd4f2;
  --greeting-card: #f2a6c4;
  --life: #86e3a4;
  --space: #0c1229;
  --grid: #232d52;

  --font-heading: "Iowan Old Style", "Palatino Linotype", Palatino, Georgia, "Liberation Serif", serif;
  --font-size: 15px;
}

/* It's always night here. */
:root:has(.dark) {
  --background: #080c1d;
  --card: #121936;
  --popover: #151d3d;
  --muted: #182145;
  --secondary: #1c264d;
  --accent: #232e5a;
  --border: #283360;
  --input: #7280b3;
  --muted-foreground: #a8b3d6;
  --primary: #f4b860;
  --primary-foreground: #231603;
}

.twin { --tone: var(--twin); --backdrop: #a9665c; }
.pilot { --tone: var(--pilot); --backdrop: #4a6fa5; }

.page { max-width: 90rem; margin: 0 auto; padding: 1rem 1.5rem 2rem; }

h1, h2, h3, p, dl, figure { margin: 0; }
h1, h2, h3 { font-family: var(--font-heading); font-weight: 400; letter-spacing: 0; }
h2 { font-size: 1.6rem; }
h3 { font-size: 1.2rem; }

.masthead { display: flex; flex-wrap: wrap; align-items: center; gap: 0.75rem 2rem; margin-bottom: 1rem; }
.masthead h1 { font-size: 1.9rem; margin-right: auto; }
.masthead em { color: var(--twin); }

.mended { margin-bottom: 1rem; }

.cockpit { display: grid; grid-template-columns: minmax(0, 1fr) 26rem; gap: 1.5rem; align-items: start; }

.stage {
  overflow: hidden;
  border: 1px solid var(--border);
  border-radius: 14px;
  background: radial-gradient(ellipse at center, #141c42, var(--space) 75%);
}

.stage-bar {
  display: flex;
  flex-wrap: wrap;
  align-items: center;
  justify-content: space-between;
  column-gap: 1rem;
  padding: 0.2rem 1rem 0;
  border-bottom: 1px solid var(--border);
}
.stage [role="tablist"] { margin: 0; border: 0; box-shadow: none; }
.stage [role="tabpanel"] { margin: 0; padding: 0; }
.tally { padding-block: 0.3rem; font-size: 0.85rem; font-variant-numeric: tabular-nums; }

.desk { display: grid; gap: 0.9rem; outline: none; }
.desk > p { color: var(--muted-foreground); }
.desk progress { width: 100%; }
.desk > .finding { padding-left: 0.8rem; border-left: 2px solid var(--input); color: var(--foreground); }
.desk > .finding.life { border-color: var(--life); color: var(--life); }

.planner { display: grid; gap: 0.9rem; padding: 1rem; border: 1px solid var(--border); border-radius: 14px; background: var(--card); }
.planner :is(select, input, button) { width: 100%; }
.speed { color: var(--muted-foreground); }

.forecast { display: grid; grid-template-columns: 2fr 3fr; gap: 1rem; color: var(--muted-foreground); }
.forecast div { display: block; }
.forecast dd { margin: 0; }
.figure { color: var(--tone); font: 1.6rem/1.2 var(--font-heading); font-variant-numeric: lining-nums tabular-nums; }

@media (max-width: 900px) {
  .page { padding: 0.75rem 0.75rem 2rem; }
  .masthead h1 { font-size: 1.45rem; }
  .cockpit { grid-template-columns: minmax(0, 1fr); gap: 1rem; }
}

/* The clocks */

.portrait { display: block; background: var(--backdrop); }
.shoulders { fill: var(--tone); }

/* Graying hair can be just as light as what's behind it. */
.face { filter: drop-shadow(0 0 0.8px #261a1c); }

.clock { display: grid; grid-template-columns: 3.5rem auto; column-gap: 0.75rem; align-items: center; }
.clock.pilot { min-width: 12rem; }
.clock.pilot .figure { max-width: calc(100vw - 9rem); overflow-wrap: anywhere; }
.clock > :first-child { grid-row: span 2; }
.clock .portrait, .rename { border-radius: 50%; }
.clock .figure { align-self: end; }
.clock small { align-self: start; color: var(--muted-foreground); font-variant-numeric: tabular-nums; }

.rename { position: relative; display: block; }
.rename .portrait { width: 100%; height: auto; }
.pencil { position: absolute; right: -0.2rem; bottom: -0.1rem; display: flex; padding: 0.2rem; border-radius: 50%; background: var(--accent); color: var(--pilot); font-size: 0.7rem; }
.rename:hover .pencil { background: var(--pilot); color: var(--space); }
.renamer { width: min(26rem, 100vw - 1rem); }

@media (max-width: 900px) {
  .masthead { column-gap: 0.5rem; }
  .masthead h1 { width: 100%; }
  .clock { flex: 1; grid-template-columns: 2.6rem auto; column-gap: 0.5rem; }
  /* A name that's too long to go beside the twin's takes a row of its own. */
  .clock.pilot { min-width: fit-content; }
  .clock.pilot small { contain: inline-size; }
  .clock.twin { flex: 1.36; min-width: 10rem; }
  .clock .figure { font-size: 1.2rem; }
  .clock small { font-size: 0.72rem; line-height: 1.2; }
}

/* Letters */

.paper {
  display: flow-root;
  min-width: 0;
  padding: 1.6rem 1.4rem 1.1rem;
  border-radius: 4px;
  background:
    repeating-linear-gradient(135deg, var(--ink) 0 12px, transparent 12px 24px) top / 100% 6px no-repeat,
    var(--sheet);
  color: #2b2433;
  font: 1.05rem/1.42 var(--font-heading);
  overflow-wrap: anywhere;
}
.paper.twin { --sheet: #f8efdc; --ink: #9a5416; }
.paper.pilot { --sheet: #e6f3f9; --ink: #17607e; }
.paper p + p { margin-top: 0.6rem; }
.paper .question { padding: 0.4rem 0.6rem; margin-inline: -0.6rem; border-radius: 4px; background: #f3dca8; }
.paper .decision { font-weight: 600; }
.paper .reply { color: #14536e; }
.paper .enclosure { padding-left: 0.6rem; border-left: 3px solid #a23b62; color: #6d2340; }
.postmark { color: var(--ink); font: 600 0.72rem/1.4 var(--font-sans); letter-spacing: 0.04em; text-transform: uppercase; }
.greeting { font-size: 1.2rem; font-style: italic; }
.signature { display: block; color: var(--ink); font-size: 1.5rem; font-style: italic; }

/* A name can have any number of accents piled on it. */
.clock.pilot .figure, .greeting, .signature { overflow: clip; overflow-clip-margin: 0.3em; }

.photo {
  float: right;
  width: 5.4rem;
  margin: -0.3rem -0.4rem 0.6rem 0.9rem;
  padding: 5px 5px 2px;
  rotate: 4deg;
  background: #fff;
  box-shadow: 0 2px 6px #0004;
}
.photo figcaption { margin: 0; color: inherit; font-size: 0.8rem; font-style: italic; text-align: center; }

@media (prefers-reduced-motion: no-preference) {
  .desk .paper { animation: arrive 0.35s ease-out; }
}

@keyframes arrive {
  from { opacity: 0; translate: -2rem 0; rotate: -2deg; }
}

/* The mailbag */

.mailbag { padding: 0.5rem 1rem 1rem; }
.mailbag .about { display: inline-flex; flex-wrap: wrap; align-items: center; gap: 0.2rem 0.6rem; max-width: 100%; }
.mailbag .subject { max-width: 100%; color: var(--tone); text-align: left; white-space: normal; }
.mailbag .enclosed { display: grid; flex-basis: 100%; padding-left: 0.5rem; border-left: 2px solid var(--greeting-card); font-weight: 400; text-align: left; white-space: normal; }
.mailbag .cover { color: var(--greeting-card); }
.crossed { display: flex; flex-wrap: wrap; gap: 0 0.5rem; max-width: 26rem; }
.crossed .link { color: var(--muted-foreground); }

@media (max-width: 900px) {
  .mailbag { max-height: 70vh; overflow-y: auto; }
}

.reader { width: fit-content; max-width: calc(100vw - 1rem); }
.sheets { display: flex; flex-wrap: wrap; align-items: start; gap: 1rem; margin-top: 1rem; }
.sheets .paper { width: 26rem; max-width: 100%; }

/* The footer */

.colophon { display: flex; flex-wrap: wrap; align-items: start; justify-content: space-between; gap: 0.5rem 2rem; margin-top: 1rem; }
.colophon details { max-width: 44rem; margin: 0; padding: 0; border: 0; color: var(--muted-foreground); }
.colophon summary { width: fit-content; padding-block: 0.3rem; }
.colophon p { margin-top: 0.7rem; }
.colophon strong { color: var(--foreground); }
