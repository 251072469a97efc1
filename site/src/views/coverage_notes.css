.coverage { display: grid; grid-template-columns: repeat(auto-fit, minmax(15rem, 1fr)); gap: 10px 20px; margin: 0 }
.coverage > div { padding-left: 10px; border-left: 4px solid var(--paint) }
.notes-sprayer { --paint: var(--sprayer) }
.notes-spreader { --paint: var(--spreader) }
dt { color: var(--foreground); font-weight: 600 }
dd { margin: 0; color: var(--muted-foreground) }

.key { display: flex; flex-wrap: wrap; gap: 4px 18px; margin-block: 0; padding: 0; font-size: 0.8125rem; list-style: none }
.key li { display: flex; align-items: center; gap: 6px; margin: 0 }
.key li::before { width: 20px; height: 13px; border: 1px solid #0003; border-radius: 3px; background: var(--swatch); content: "" }

.key-sown { --swatch: linear-gradient(90deg, var(--crop-light) 50%, var(--crop-dark) 0) }
.key-unsown { --swatch: var(--bare) }
.key-extra { --swatch: linear-gradient(90deg, var(--crop-light) 25%, var(--extra) 0 75%, var(--crop-light) 0) }
.key-run-over { --swatch: var(--run-over) }
.key-miss { --swatch: repeating-linear-gradient(135deg, var(--miss) 0 4px, #8a6500 0 5px) }
.key-overlap {
  --swatch:
    repeating-linear-gradient(45deg, #0000 0 4px, #d9c8ff 0 5px),
    repeating-linear-gradient(135deg, var(--overlap) 0 4px, #d9c8ff 0 5px);
}
