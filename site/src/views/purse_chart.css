.chart { display: grid; grid-template-columns: auto minmax(0, 1fr); gap: 1.6rem 0.5rem; margin-inline: 0; padding-bottom: 1.4rem; }
figcaption { display: flex; flex-wrap: wrap; grid-column: 1 / -1; gap: 0.1rem 1rem; margin: 0; }
figcaption > :first-child { margin-inline-end: auto; }
figcaption, .scale, .month, .amount { color: var(--muted-foreground); font-size: 0.85rem; }

.scale { display: flex; flex-direction: column; justify-content: space-between; margin-block: -0.6rem; text-align: end; }
.plot { position: relative; height: 7.5rem; border-block: 1px solid var(--border); }
svg { position: absolute; width: 100%; height: 100%; overflow: visible; }
polygon { fill: var(--chart-1); opacity: 0.1; }
polyline { fill: none; stroke: var(--chart-1); stroke-width: 1.5; stroke-linejoin: round; vector-effect: non-scaling-stroke; }
.month { position: absolute; top: 100%; padding: 0.2rem 0 0 0.25rem; border-left: 1px solid var(--border); }

.period { position: absolute; inset-block: 0; container-type: inline-size; }
.period:hover { background: color-mix(in srgb, var(--chart-1) 12%, transparent); }
.period.off { border-left: 1px solid var(--card); background: color-mix(in srgb, var(--destructive) 13%, transparent); }
.period.off:hover { background: color-mix(in srgb, var(--destructive) 24%, transparent); }

.amount { position: absolute; bottom: 100%; left: 50%; display: none; translate: -50%; white-space: nowrap; }
.off .amount { color: var(--destructive); font-weight: 600; }
.period:is(:hover, :focus-visible) .amount { display: block; }

/* A difference is labeled wherever there's room for it. */
@container (min-width: 3.2rem) {
  .off .amount { display: block; }
}

.dot, .key::before { width: 0.65rem; height: 0.65rem; border-radius: 50%; background: var(--success-mark); }
.dot { position: absolute; z-index: 1; left: 100%; translate: -50% -50%; outline: 2px solid var(--card); }
.key::before { content: ""; display: inline-block; margin-inline-end: 0.35rem; }
.off .dot, .key.off::before { border-radius: 1px; background: var(--destructive); rotate: 45deg; }
