.journey {
  display: grid;
  grid-template-columns: repeat(auto-fill, minmax(8.5rem, 1fr));
  gap: 0.5rem;
}

.puzzle {
  --mosaic-height: 4.75rem;
  display: grid;
  align-content: start;
  justify-items: center;
  gap: 0.25rem;
  height: auto;
  padding: 0.6rem 0.3rem;
  border-radius: 12px;
  background: var(--background);
}

.puzzle:hover { background: var(--accent); }
.puzzle[aria-current="true"] { box-shadow: inset 0 0 0 2px var(--gold); }
.name { font-size: 0.8rem; }

.beyond { display: flex; flex-wrap: wrap; gap: 1rem 3rem; }
section { flex: 1 1 18rem; }
.ways-back:has(button) { margin-top: 0.5rem; }
.shared button { height: auto; min-height: 2.25rem; max-width: 100%; padding-block: 0.35rem; }
h3 { margin: 0; font-size: 1.2rem; font-weight: 500; }
p { margin: 0 0 0.5rem; }
