.scroller { display: grid; overflow-x: auto; padding-block: 4px }
.lineup { display: flex; min-width: min-content }
.needs { border-bottom: 1px solid var(--border) }

.who {
  position: sticky;
  left: 0;
  flex: none;
  width: 7.5rem;
  padding: 0.3125rem 6px 0.3125rem 0;
  background: var(--card);
  line-height: 1.125rem;
  overflow-wrap: anywhere;
}

.outlet, .socket, .hasp, .need { display: grid; flex: 1 0 0; place-items: center; min-width: 1.25rem; margin-inline: 1px }

.outlet {
  height: 2.25rem;
  padding: 0;
  border: 1px solid var(--border);
  border-radius: 4px 4px 12px 12px;
  background: var(--muted);
  font-size: 0.75rem;
}

.outlet:hover { border-color: var(--primary) }
.outlet[aria-pressed="true"] { color: var(--primary-foreground); background: var(--primary); font-weight: 700 }

/* It's only as wide as its row, so there's no room for the arrow. */
.socket select {
  width: 100%;
  min-width: 0;
  height: 2rem;
  min-height: 0;
  margin-top: 4px;
  padding: 0;
  border-radius: 4px;
  background-image: none;
  font-weight: 700;
  text-align: center;
  appearance: none;
}

.latch {
  display: grid;
  place-items: center;
  width: 100%;
  min-width: 0;
  height: 2rem;
  margin-block: 4px;
  padding: 0;
  border: 1px solid var(--input);
  border-radius: 4px;
  color: var(--muted-foreground);
}

.latch :global(svg) { width: 0.875rem; height: 0.875rem }
.latch:hover { border-color: var(--primary) }
.latch[aria-pressed="true"] { color: var(--card); background: var(--foreground) }
.latch.waiting { border: 1px dashed var(--bad); color: var(--bad); background: var(--bad-wash) }

.is-needed::before { color: var(--good); font-size: 1.125rem; line-height: 1; content: "●" }
.is-missing::before { color: var(--bad); font-weight: 700; content: "×" }

@media (pointer: coarse) {
  .outlet, .socket, .hasp, .need { min-width: 2rem }
}
