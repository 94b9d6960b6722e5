.kind { flex: none; width: 1.35rem; height: 1.35rem; border-radius: 5px; background: #12395a; print-color-adjust: exact; }

.float { fill: var(--float); }
.instrument { fill: var(--instrument); }
.release { fill: var(--release); }
.anchor { fill: #b9866a; }

.frame, .detail, .shine, .cord, .links { fill: none; stroke-linecap: round; stroke-linejoin: round; }
.frame { stroke: var(--steel); stroke-width: 1.6; }
.detail { stroke: #0005; stroke-width: 1.2; }
.shine { stroke: #fffb; stroke-width: 2; }
.cord { stroke: #f3e6c8; stroke-width: 3; }
.links { stroke: var(--steel); stroke-width: 6; stroke-dasharray: 3 7; }
