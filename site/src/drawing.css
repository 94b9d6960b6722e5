.drawing { display: block; width: 100%; font-size: 11.5px; user-select: none; }
text { fill: #f2f8fc; dominant-baseline: central; }

.sky { fill: light-dark(#dff1fb, #2a3b4d); }
.sand { fill: #4b4336; }
.seabed { fill: #eadfc6; }

.ruler path { fill: none; stroke: #fff5; }
.ruler text { fill: #cfe3f1; font-size: 10px; text-anchor: end; }
.ruler .leader { stroke: var(--instrument); opacity: 0.55; }
.ruler circle { fill: var(--instrument); }

.drawn-row { cursor: pointer; }
.band { fill: transparent; }
.drawn-row:hover .band { fill: #ffffff12; }
@media screen { .drawn-row.selected .band { fill: #ffffff1c; stroke: #fff6; } }
.drawing .drawn-row.exposed .band { fill: #8c2a2add; }

.line { fill: none; stroke: var(--alarm, #f3e6c8); stroke-width: 1.8; }
.line.chain { stroke: var(--alarm, var(--steel)); stroke-width: 4; stroke-dasharray: 1 4.5; stroke-linecap: round; }

.joint { pointer-events: none; }
.joint circle { fill: var(--alarm, #0b2a40); stroke: var(--alarm, #fff); stroke-width: 1.5; }
.joint:is(.over, .failing) circle { r: 4.5px; }

.caption.minor { fill: #cfe3f1; font-size: 10.5px; }
.remark { fill: var(--alarm, #cfe3f1); font-size: 10.5px; text-anchor: end; }
.remark.depth { fill: var(--alarm, #9bf5e8); font-weight: 700; }
.over { --alarm: #ffd166; }
.failing { --alarm: #ffa79e; }

/* After a break. */
.drawn-row, .joint { transition: translate 0.4s, opacity 0.4s; }
.parted { translate: 0 -22px; opacity: 0.45; }
.rising { translate: 0 -9px; }
.left-behind { opacity: 0.45; }
.burst { fill: #ff7a6b; }
.parting { stroke: #ff7a6b; stroke-dasharray: 4 3; }
.bracket { fill: none; stroke: #ffa79e; stroke-width: 2.5; stroke-linecap: round; stroke-linejoin: round; }
.bracket.success { stroke: #6ff0a6; }
.bracket.warning { stroke: #ffd166; }
.headline { fill: light-dark(#0b2a40, #f2f8fc); font-size: 13px; font-weight: 700; text-anchor: middle; }

@media (prefers-reduced-motion: reduce) { .drawn-row, .joint { transition: none; } }
