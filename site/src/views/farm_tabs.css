.tally { scroll-margin-top: 10rem }

.farm-tabs {
  display: grid;
  grid-template-columns: repeat(auto-fit, minmax(9.75rem, 1fr));
  gap: 8px;
  overflow: visible;
  border: 0;
  box-shadow: none;
}

.farm-tabs :global([role="tab"]) {
  display: grid;
  grid-template-columns: minmax(0, 1fr);
  align-content: start;
  justify-items: start;
  gap: 1px;
  height: auto;
  margin: 0;
  padding: 8px 12px;
  border: 1px solid var(--border);
  border-radius: 10px;
  color: var(--foreground);
  background: var(--card);
}

.farm-tabs :global([aria-selected="true"]) { border-color: var(--primary); box-shadow: 0 0 0 2px var(--primary) }

strong { max-width: 100%; overflow-wrap: anywhere; text-align: start; white-space: normal }
small { color: var(--muted-foreground); font-weight: 400 }
.status { color: var(--good); font-size: 0.8125rem; font-weight: 600; text-align: start; white-space: normal }
.status.danger { color: var(--bad) }
.example-note { margin-left: auto }
