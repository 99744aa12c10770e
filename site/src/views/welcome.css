.welcome {
  display: grid;
  grid-template-columns: minmax(0, 35rem) minmax(0, 24rem);
  gap: 3rem 5rem;
  place-content: center;
  align-items: center;
  min-height: 100dvh;
  padding: 2.5rem 1.25rem;
}

.pitch, .start { display: grid; gap: 1.1rem; }
.pitch > :is(h1, p), .start > p { margin: 0; }
form .primary { width: 100%; }
.eyebrow { display: flex; align-items: center; gap: 0.5rem; color: var(--primary-text); font-weight: 600; }
h1 { font-size: clamp(2rem, 4vw, 2.9rem); line-height: 1.08; }
.lead { color: var(--muted-foreground); font-size: 1.1rem; }
.start > p { text-align: center; }

figure { position: relative; max-width: 31rem; margin: 1rem 0 0; }

ol {
  width: min(24rem, 100%);
  margin: 0;
  padding: 0.75rem 0 2.25rem;
  border: 1px solid var(--border);
  background: linear-gradient(90deg, transparent 2rem, #d9917c88 2rem 2.06rem, transparent 0), var(--card);
  box-shadow: 0 8px 24px #0001;
  font: 1.15rem var(--font-heading);
  list-style: none;
  rotate: -1.2deg;
}

li {
  display: flex;
  justify-content: space-between;
  margin: 0;
  padding: 0.5rem 1.25rem 0.35rem 2.75rem;
  border-bottom: 1px solid var(--border);
}

li:nth-child(4) { color: var(--muted-foreground); font-style: italic; }
li:first-child, li:last-child { font-weight: 600; }
mark { padding: 0; border-radius: 3px; background: #f6d66b; color: #222; }

figcaption {
  position: relative;
  width: 17rem;
  margin: -1.75rem 0 0 auto;
  padding: 0.8rem 1rem;
  background: #fbeeb8;
  box-shadow: 0 6px 16px #0002;
  color: #3b3110;
  rotate: 1.5deg;
}

@media (max-width: 56rem) {
  .welcome { grid-template-columns: minmax(0, 32rem); }
}
