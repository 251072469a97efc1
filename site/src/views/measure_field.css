.measure { display: grid; gap: 2px }

label { display: flex; align-items: center; gap: 6px; font-weight: 400 }

label input {
  width: 4rem;
  min-height: 0;
  height: 1.75rem;
  margin-inline-start: auto;
  padding: 0 8px;
  font-weight: 600;
  text-align: end;
}

.unit { width: 1.9rem; color: var(--muted-foreground); font-size: 0.8125rem }

input[type="range"] { width: 100%; min-height: 0; height: 1.1rem; margin: 0 }
small { overflow-wrap: anywhere }

@media (pointer: coarse) {
  label input, input[type="range"] { height: 2.25rem }
}
