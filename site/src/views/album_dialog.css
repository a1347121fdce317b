ul {
  display: grid;
  grid-template-columns: repeat(auto-fill, minmax(min(14rem, 100%), 1fr));
  gap: 0.6rem;
  margin: 0;
  padding: 0;
  list-style: none;
  outline: none;
}

.entry {
  display: grid;
  grid-template-columns: minmax(0, 1fr);
  align-content: start;
  gap: 0.5rem;
  margin: 0;
  padding: 0.7rem;
  border-radius: 12px;
  background: var(--background);
}

.entry > :global(svg) { height: 10rem; }

/* A full album has a thousand creatures, so later ones aren't laid out until they're in sight. */
.entry:nth-child(n + 7) > :global(svg) { content-visibility: auto; }

h3 { margin: 0; font: 500 1.1rem / 1.25 var(--font-heading); }
p { margin: 0; }
.tally { margin-bottom: 0.6rem; }
.actions { --gap: 0.35rem; }
.standing { justify-content: space-between; font-size: 0.75rem; }
.address { width: 100%; word-break: break-all; }
