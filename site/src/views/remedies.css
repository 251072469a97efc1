.remedies { display: flex; flex-wrap: wrap; grid-column: 2; align-items: center; gap: 8px }

.remedy {
  display: grid;
  gap: 0;
  width: auto;
  max-width: 100%;
  padding: 5px 12px;
  border: 1px solid var(--input);
  border-radius: 8px;
  background: var(--card);
  text-align: start;
}

.remedy:hover { border-color: var(--primary); background: var(--good-wash) }
.remedy small { color: var(--muted-foreground) }
