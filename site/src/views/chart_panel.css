strong { color: var(--gold); }

h3 { display: flex; align-items: center; gap: 0.4rem; margin: 0 0 0.15rem; font-size: 0.9rem; }
.noun { text-transform: capitalize; }
.rule { margin-inline-start: auto; font-size: 0.8rem; font-weight: 400; }
h3 span { font-family: var(--font-sans); }

.specimens {
  display: flex;
  justify-content: center;
  margin-inline: -0.4rem;
  padding: 0.2rem;
  border-radius: 10px;
  background: #27495f;
}

.specimen {
  display: grid;
  justify-items: center;
  width: calc(100% / 6);
  gap: 0.1rem;
  padding: 1.5px;
  border-radius: 8px;
}

.portrait { width: 100%; border-radius: 7px; background: #a3cbd0; }
.noticed { background: #3b6580; box-shadow: 0 0 0 2px var(--gold); }

.specimen .key { width: 1.9rem; }
.key rect { fill: none; stroke: #7897ab; stroke-width: 0.8; }
.bend-sky { fill: var(--gold); }
.bend-sea { fill: #7897ab; }
