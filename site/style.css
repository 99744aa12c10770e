@import "stet/look";

@palette { color: #1f5f4f; gray: warm }

/* The page is a cash book: cream paper, green ink for his money and plum ink for hers. */
:root {
  --font-heading: "Iowan Old Style", "Palatino Linotype", Palatino, Georgia, "Liberation Serif", serif;
  --font-size: 15px;
  --radius: 8px;
  --background: light-dark(#faf7f0, #171815);
  --sidebar: light-dark(#f3eee2, #121310);
  --card: light-dark(#fffefb, #1e1f1b);
  --hers: light-dark(#7a3a75, #e3abdd);
  --memo: light-dark(#fdf5d5, #2b2612);
  --memo-edge: light-dark(#ead9a0, #574a1e);
}

h1 { font-size: 2rem; font-weight: 600; }
h2 { font-family: var(--font-heading); font-size: 1.3rem; font-weight: 600; }
.brand { font-family: var(--font-heading); font-size: 1.2rem; }

.money { font-variant-numeric: tabular-nums; white-space: nowrap; }
.hers { color: var(--hers); }

@media print {
  :root { --background: #fff; color-scheme: light !important; }
  .shell > header { display: none; }
  .no-print { display: none !important; }
}

.sample-banner {
  display: flex;
  flex-wrap: wrap;
  align-items: center;
  justify-content: space-between;
  gap: 0.5rem 1rem;
  padding: 0.4rem 0.5rem 0.4rem 1rem;
  border: 1px dashed var(--input);
  border-radius: var(--radius);
  color: var(--muted-foreground);
}

/* Two fields side by side. */
.pair { display: grid; grid-template-columns: 1fr 1fr; gap: 0.75rem; align-items: start; }
.pair > * { min-width: 0; }

/* A count is ruled off from the entries, as it would be in a cash book. */
.ledger tr:has(.counted) { --row-background: var(--success-soft); font-weight: 600; }
.ledger tr:has(.counted.off) { --row-background: var(--destructive-soft); }
.counted { display: inline-flex; align-items: center; gap: 0.5rem; }

/* A button that stands apart from the others in a form's footer. */
footer > .apart { margin-inline-end: auto; }

.overview { display: grid; grid-template-columns: minmax(0, 1fr); gap: 1.25rem; }
.overview .stats > div { padding-top: 0; border-top: 0; }
.first-steps { margin: 0; color: var(--muted-foreground); }
.first-steps strong { color: var(--foreground); }
.reminders button { background: var(--memo); box-shadow: inset 0 0 0 1px var(--memo-edge); }

@media (max-width: 44rem) {
  .actions { flex: 1 1 100%; }
  .actions > button { flex: 1 1 auto; }

  /* Each figure has a row to itself, with its label and its link beside it. */
  .overview .stats { display: grid; grid-template-columns: 1fr; gap: 0.9rem; }
  .overview .stats > div { display: grid; grid-template-columns: 1fr auto; gap: 0 1rem; align-items: center; }
  .overview .stats dt + dd { grid-area: 1 / 2 / 3; }
}
