form {
  display: flex;
  flex-flow: row wrap;
  align-items: end;
  gap: 0.4rem 0.75rem;
  max-width: none;
  padding-top: 0.75rem;
  border-top: 1px solid var(--border);
}

label { flex: 1 1 12rem; }
button { align-self: end; }
.outcome { flex: 0 0 100%; min-height: 1.5em; margin: 0; color: var(--gold); }
