.suggestions { display: grid; gap: 0.75rem; }
.suggestions > * { margin: 0; }

.approved { margin: 0; }

.suggestion {
  display: flex;
  flex-wrap: wrap;
  align-items: center;
  gap: 0.75rem 1.5rem;
  padding: 1rem 1.1rem;
  border: 1px solid var(--memo-edge);
  border-radius: var(--radius);
  background: var(--memo);
}

ul { display: grid; flex: 1 1 20rem; gap: 0.75rem; min-width: 0; margin: 0; padding: 0; }
li { display: flex; gap: 0.8rem; margin: 0; overflow-wrap: anywhere; }
h3 { font: 600 1.2rem var(--font-heading); }
li p { margin-top: 0.2rem; }
.slip-icon { color: var(--warning); font-size: 1.3rem; line-height: 1.1; }
.suggestion > button { background: var(--primary); color: var(--primary-foreground); }
li.alert.warning { border: 1px solid var(--warning); font-weight: 600; }
