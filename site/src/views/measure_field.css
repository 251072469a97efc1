.measure { display: grid; gap: 2px }

label { display: grid; grid-template-columns: 1fr 4rem 1.9rem; align-items: center; gap: 6px; font-weight: 400 }
label input { min-height: 0; height: 1.75rem; padding: 0 8px; font-weight: 600; text-align: end }
.unit { color: var(--muted-foreground); font-size: 0.8125rem }

input[type="range"] { width: 100%; min-height: 0; height: 1.1rem; margin: 0 }
small { overflow-wrap: anywhere }

@media (pointer: coarse) {
  label input, input[type="range"] { height: 2.25rem }
}
