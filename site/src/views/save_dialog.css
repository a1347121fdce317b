.print {
  --picture-height: max(10rem, 100dvh - 28rem);
  margin: 0 0 1rem;
  padding: 3.5% 3.5% 2.5%;
  background: #fbf6ea;
}

figcaption {
  display: flex;
  flex-wrap: wrap;
  align-items: baseline;
  justify-content: space-between;
  gap: 0 1rem;
  margin-top: 2%;
  color: inherit;
  font: 0.8rem Georgia, serif;
}

em { font-size: 1.25rem; }

.choices { display: flex; flex-wrap: wrap; justify-content: space-between; gap: 0.75rem; }
