.items table { margin-top: 1.25rem; }
.items th { border-bottom: 1px solid var(--foreground); color: inherit; font-size: inherit; font-weight: 600; }
.items td { overflow-wrap: anywhere; }
.reference { width: 4.5rem; color: var(--muted-foreground); white-space: nowrap; }
.day { width: 7rem; white-space: nowrap; }

/* It's a word in a box, and not just a color, so that it survives a photocopier. */
.mark {
  padding: 0 0.35rem;
  border: 1px solid currentColor;
  border-radius: 3px;
  background: var(--warning-soft);
  color: var(--warning);
  font-size: 0.85em;
  font-weight: 600;
  white-space: nowrap;
}

@media screen and (max-width: 44rem) {
  .reference, .day { width: 3.4rem; font-size: 0.85em; white-space: normal; }
}
