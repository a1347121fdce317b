.message {
  display: flex;
  flex-wrap: wrap;
  align-items: center;
  min-height: 3.4rem;
  padding: 0.45rem 1rem;
  border-radius: 12px;
  background: var(--card);
  font-size: 1rem;
  outline: none;
}

.advice { margin: 0; }
.stuck { color: #ffb3a7; }
.refusal { width: 100%; color: var(--gold); }
