ul { display: grid; gap: 0.4rem; margin: 0; padding: 0; }
li { display: flex; align-items: center; gap: 0.5rem; margin: 0; font-size: 1rem; }
