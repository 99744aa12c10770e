.unresolved.has-some { padding: 1rem 1.2rem; border: 1.5px solid var(--destructive); border-radius: 4px; }
.unresolved strong { color: var(--destructive); }
.unresolved a { color: inherit; }

.summary { display: grid; grid-template-columns: repeat(auto-fit, minmax(16rem, 1fr)); gap: 2rem 3rem; break-inside: avoid; }
dl { display: block; margin: 0; }
dl > div { display: flex; justify-content: space-between; gap: 1rem; padding-block: 0.25rem; }
dt, dd { margin: 0; color: inherit; font: inherit; font-variant-numeric: tabular-nums; }
dl > div:last-child { margin-top: 0.25rem; border-top: 1px solid var(--foreground); font-weight: 600; }
.guardian h2 { color: var(--hers); }

.categories { break-inside: avoid; }
tfoot :is(th, td) { border-top: 1px solid var(--foreground); color: inherit; font-size: inherit; font-weight: 600; }

/* The amber end of a bar is the part that's undocumented. */
.bar { width: 38%; print-color-adjust: exact; }
.bar > div { display: flex; justify-content: end; min-width: 2px; height: 0.7rem; background: var(--chart-1); }
.bar > div > div { background: var(--warning-mark); }

@media print {
  .unresolved a { text-decoration: none; }
}
