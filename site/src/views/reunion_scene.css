.scene { display: block; width: 100%; min-height: 20rem; border-radius: 14px; }

text { font-family: var(--font-heading); text-anchor: middle; }
.name { fill: var(--tone); font-size: 26px; }
.kin { fill: #c9c4e0; font-size: 15px; }
.headstone text { fill: #2a2748; }
