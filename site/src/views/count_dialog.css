.tally {
  display: grid;
  grid-template-columns: repeat(auto-fill, minmax(5.5rem, 1fr));
  gap: 0.6rem;
  padding-block: 0.5rem;
}

details { border-bottom: 0; }
.tally input { width: 100%; min-width: 0; }
