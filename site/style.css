@import "stet/look";

@palette { color: #f4b860; gray: cool }

/* Amber always stands for the twin, and blue for the pilot. */
:root {
  --twin: #f4b860;
  --pilot: #7fd4f2;
  --life: #86e3a4;
  --space: #0c1229;
  --grid: #232d52;

  --font-heading: "Iowan Old Style", "Palatino Linotype", Palatino, Georgia, "Liberation Serif", serif;
  --font-size: 15px;
}

/* It's always night here. */
:root:has(.dark) {
  --background: #080c1d;
  --card: #121936;
  --popover: #151d3d;
  --muted: #182145;
  --secondary: #1c264d;
  --accent: #232e5a;
  --border: #283360;
  --input: #7280b3;
  --muted-foreground: #a8b3d6;
  --primary: #f4b860;
  --primary-foreground: #231603;
}

.twin { --tone: var(--twin); }
.pilot { --tone: var(--pilot); }

.page { max-width: 90rem; margin: 0 auto; padding: 1rem 1.5rem 2rem; }

h1, h2, h3, p, dl, figure { margin: 0; }
h1, h2, h3 { font-family: var(--font-heading); font-weight: 400; letter-spacing: 0; }
h2 { font-size: 1.6rem; }
h3 { font-size: 1.2rem; }

.masthead { display: flex; flex-wrap: wrap; align-items: center; gap: 0.75rem 2rem; margin-bottom: 1rem; }
.masthead h1 { font-size: 1.9rem; margin-right: auto; }
.masthead em { color: var(--twin); }

.cockpit { display: grid; grid-template-columns: minmax(0, 1fr) 26rem; gap: 1.5rem; align-items: start; }

.stage {
  overflow: hidden;
  border: 1px solid var(--border);
  border-radius: 14px;
  background: radial-gradient(ellipse at center, #141c42, var(--space) 75%);
}

.desk { display: grid; gap: 0.9rem; outline: none; }
.desk > p { color: var(--muted-foreground); }
.desk progress { width: 100%; }
.desk > .finding { padding-left: 0.8rem; border-left: 2px solid var(--input); color: var(--foreground); }
.desk > .finding.life { border-color: var(--life); color: var(--life); }

.planner { display: grid; gap: 0.9rem; padding: 1rem; border: 1px solid var(--border); border-radius: 14px; background: var(--card); }
.planner :is(select, input, button) { width: 100%; }
.speed { color: var(--muted-foreground); }

.forecast { display: grid; grid-template-columns: 2fr 3fr; gap: 1rem; color: var(--muted-foreground); }
.forecast div { display: block; }
.forecast dd { margin: 0; }
.figure { color: var(--tone); font: 1.6rem/1.2 var(--font-heading); font-variant-numeric: lining-nums tabular-nums; }

@media (max-width: 900px) {
  .page { padding: 0.75rem 0.75rem 2rem; }
  .masthead h1 { font-size: 1.45rem; }
  .cockpit { grid-template-columns: minmax(0, 1fr); gap: 1rem; }
}
