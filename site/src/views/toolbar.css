.tools { display: flex; justify-content: center; gap: 0.5rem; }
button[aria-pressed="true"] { background: var(--gold); color: var(--background); }

@media (max-width: 34rem) {
  .tools { gap: 0; }
  button { flex: 1; flex-direction: column; gap: 0.15rem; height: auto; padding: 0.45rem 0; }
}
