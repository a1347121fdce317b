.columns { --column-width: 13rem; }
ol { display: grid; gap: 0.75rem; margin: 0; font-size: 0.95rem; }
strong { color: var(--gold); }
p { margin: 0 0 0.75rem; }
