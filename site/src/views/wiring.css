.circuits { display: flex; flex-wrap: wrap; gap: 4px 24px; margin-block: 0; padding: 0; list-style: none }
.circuits li { margin: 0 }

.wiring-notes { display: flex; flex-wrap: wrap; align-items: center; gap: 4px 8px }
