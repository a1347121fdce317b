.record {
  display: flex;
  align-items: center;
  gap: 0.4rem;
  color: var(--muted-foreground);
  font-size: 0.75rem;
}

.unfinished { color: var(--gold); font-size: 0.75rem; text-align: center; white-space: normal; }
