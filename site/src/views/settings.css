.settings {
  display: grid;
  grid-template-columns: minmax(0, 1fr);
  align-content: start;
  gap: 10px;
  padding: 16px;
  border: 1px solid var(--border);
  border-radius: 12px;
  background: var(--card);
}

.farm-name { display: grid; grid-template-columns: minmax(0, 1fr) auto; gap: 4px }
.farm-name input { font: 600 1.25rem var(--serif) }

h3 {
  display: flex;
  align-items: center;
  justify-content: space-between;
  padding-top: 10px;
  border-top: 1px solid var(--border);
  font-size: 0.9375rem;
}

label { font-weight: 400 }
select { width: 100% }
