.print { margin: 0 0 1rem; padding: 3.5% 3.5% 2.5%; background: #fbf6ea; }
.print svg { display: block; width: 100%; max-height: max(10rem, 100dvh - 20rem); padding: 2%; }

figcaption {
  display: flex;
  flex-wrap: wrap;
  align-items: baseline;
  justify-content: space-between;
  gap: 0 1rem;
  margin-top: 2%;
  color: inherit;
  font: 0.8rem Georgia, serif;
}

em { font-size: 1.25rem; }

.choices { display: flex; flex-wrap: wrap; justify-content: space-between; gap: 0.75rem; }
