.app {
  max-width: 90rem;
  margin-inline: auto;
  padding: 0.75rem clamp(0.6rem, 2.5vw, 2rem) 1rem;
}

.masthead {
  display: flex;
  flex-wrap: wrap;
  align-items: center;
  justify-content: space-between;
  gap: 0.25rem 1rem;
  margin-bottom: 0.75rem;
}

h1 { margin: 0; font-size: clamp(1.5rem, 4vw, 2rem); }
h1 em { color: #ee8a5c; }
.tagline { flex: 1; margin: 0.4rem 0 0; }
.menu { display: flex; gap: 0.15rem; }

.alert { margin: 0; }

/* The sky runs down into the sea. */
.stage {
  display: grid;
  align-content: center;
  padding: clamp(0.25rem, 1.5vw, 1rem);
  border-radius: 16px;
  background: linear-gradient(#f6d9ac, #b9d9d4 28%, #4f9fb0 58%, #12405a);
}

main {
  display: grid;
  grid-template-columns: minmax(0, 1fr) clamp(20rem, 29vw, 25rem);
  gap: 1.25rem;
}

.table, aside {
  display: grid;
  grid-template-columns: minmax(0, 1fr);
  gap: 0.6rem;
  align-content: start;
}

/* The target shrinks on a short screen, to keep the chart in view. */
@media (min-width: 58rem) {
  aside { --mosaic-height: clamp(7rem, 100dvh - 41rem, 12rem); }
}

@media (max-width: 58rem) {
  .tagline { display: none; }
  main { grid-template-columns: minmax(0, 1fr); gap: 0.6rem; }
  aside { grid-template-columns: repeat(auto-fit, minmax(min(19rem, 100%), 1fr)); }
}
