.map { display: block; width: 100%; user-select: none; }

text { text-anchor: middle; dominant-baseline: central; }

.range { fill: none; stroke: var(--grid); }
.range-name { fill: #7683ad; }

.track, .course { fill: none; stroke: #fff; stroke-width: 1.5; stroke-linejoin: round; }
.track { opacity: 0.4; }
.course { opacity: 0.7; stroke-dasharray: 2 7; stroke-linecap: round; }

.star text { fill: #b9c3e2; paint-order: stroke; stroke: var(--space); stroke-width: 4; }
.star.chosen text { fill: #fff; font-weight: 700; }
.halo { opacity: 0.16; transition: opacity 0.2s; }
.choosing .star { cursor: pointer; }
.choosing .star:hover .halo, .star.chosen .halo { opacity: 0.36; }

.hope { fill: none; stroke: var(--life); stroke-width: 2; stroke-dasharray: 5 4.2; }
.living .hope { stroke-dasharray: none; }
.star.living text { fill: var(--life); }

.mail { pointer-events: none; }
.wave { fill: none; stroke: var(--tone); stroke-width: 1.2; opacity: 0.28; }
.envelope { fill: var(--tone); stroke: var(--space); stroke-width: 1.2; stroke-linejoin: round; }

.ship { fill: #fff; pointer-events: none; }
.flame { fill: var(--pilot); }
