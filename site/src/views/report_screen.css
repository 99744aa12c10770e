.controls, .sheet { width: 100%; max-width: 52rem; margin-inline: auto; }
.controls select { width: auto; }
.sheet > :global(*) + :global(*) { margin-top: 2rem; }
.sheet hgroup { padding-bottom: 1rem; border-bottom: 3px double var(--foreground); }
.sheet :global(h2) { margin-bottom: 0.4rem; font-family: var(--font-heading); break-after: avoid; }
.sheet :global(table) { width: 100%; margin: 0.5rem 0 0; border-collapse: collapse; }
.sheet :global(:is(td, th)) { height: auto; padding: 0.3rem 0.5rem; vertical-align: baseline; }
.sheet :global(:is(td, th):first-child) { padding-inline-start: 0; }
.sheet :global(:is(td, th):last-child) { padding-inline-end: 0; }
.sheet :global(.number) { text-align: end; white-space: nowrap; }
.sheet :global(small) { display: block; overflow-wrap: anywhere; }
.sheet :global(tr) { break-inside: avoid; }

.signature { display: grid; grid-template-columns: 2fr 1fr; gap: 2rem; padding-top: 2.5rem; break-inside: avoid; }
.signature span { padding-top: 0.3rem; border-top: 1px solid var(--foreground); color: var(--muted-foreground); }

@media screen and (min-width: 44rem) {
  .sheet {
    padding: 3rem 3.5rem;
    border: 1px solid var(--border);
    background: var(--card);
    box-shadow: 0 8px 30px #0001;
  }
}

@media print {
  .sheet { max-width: none; font-size: 10pt; }
  .sheet :global(:is(small, thead th)) { font-size: 9pt; }
  .sheet :global(.wide-only) { display: table-cell !important; }
}
