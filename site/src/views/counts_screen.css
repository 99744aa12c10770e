.counts { display: grid; grid-template-columns: 14rem minmax(0, 1fr); gap: 2.5rem; align-items: start; }

.count-list {
  position: sticky;
  top: 4.5rem;
  max-height: calc(100dvh - 6rem);
  margin: 0;
  padding: 0;
  overflow: auto;
  list-style: none;
}

.count-list li { margin: 0; }

.count-list a {
  display: flex;
  justify-content: space-between;
  gap: 0.2rem 0.5rem;
  padding: 0.5rem 0.7rem;
  border-radius: var(--radius);
  color: inherit;
  text-decoration: none;
  white-space: nowrap;
}

.count-list a:hover { background: var(--secondary); }
.count-list a[aria-current] { background: var(--accent); font-weight: 600; }

.working { display: grid; grid-template-columns: minmax(0, 1fr); gap: 1.25rem; }
.working > * { margin-block: 0; }
.between h2 { flex: 1 1 18rem; }
.verdict h2 { color: var(--success); font: 600 1.7rem var(--font-heading); }
.verdict.off h2 { color: var(--destructive); }
.note { padding-inline-start: 0.8rem; border-inline-start: 3px solid var(--input); white-space: pre-line; overflow-wrap: anywhere; }

.sum {
  display: flex;
  margin: 0;
  overflow: hidden;
  border: 1px solid var(--border);
  border-radius: var(--radius);
  background: var(--card);
}

.sum > div { flex: 1 1 auto; padding: 0.7rem 1rem; }
.sum dt { color: var(--muted-foreground); font-size: 0.9rem; font-weight: normal; }
.sum dd { margin: 0; font: 1.3rem var(--font-heading); white-space: nowrap; }
.sum .outcome { border-inline-start: 1px solid var(--border); background: var(--sidebar); }
.sum .outcome dd { font-weight: 600; }

@media (max-width: 60rem) {
  .counts { grid-template-columns: minmax(0, 1fr); gap: 1rem; }
  .count-list { position: static; display: flex; padding-block-end: 0.4rem; }
  .count-list a { flex-direction: column; }
}

@media (max-width: 44rem) {
  .sum { flex-direction: column; }
  .sum > div { display: flex; align-items: baseline; justify-content: space-between; padding-block: 0.4rem; }
  .sum .outcome { border-inline-start: 0; border-top: 1px solid var(--border); }
}
