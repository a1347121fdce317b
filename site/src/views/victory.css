.victory { display: flex; flex: 1; flex-wrap: wrap; align-items: center; gap: 0.5rem 0.75rem; }
.victory :global(.stars) { font-size: 1.4rem; }
.verdict { flex: 1 1 12rem; margin: 0; }

@media (prefers-reduced-motion: no-preference) {
  .victory :global(.earned) { animation: pop 0.5s cubic-bezier(0.3, 1.8, 0.5, 1) backwards; }
  .victory :global(.earned:nth-child(2)) { animation-delay: 0.15s; }
  .victory :global(.earned:nth-child(3)) { animation-delay: 0.3s; }
}

@keyframes pop {
  from { scale: 0; rotate: -70deg; }
}
