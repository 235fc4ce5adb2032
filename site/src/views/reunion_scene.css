.frame { overflow: clip; border-radius: 14px; }
.scene { display: block; position: relative; width: max(100%, 54rem); }

text { font-family: var(--font-heading); text-anchor: middle; }
.name { fill: var(--tone); font-size: 26px; }
/* A name that runs right to left mustn't take the age with it. */
.name tspan { unicode-bidi: isolate; }
.kin { fill: #c9c4e0; font-size: 15px; }
.headstone text { fill: #2a2748; }

@media (max-width: 600px) {
  .kin { font-size: 18px; }
}
