.verdict {
  --tone: var(--good);

  display: grid;
  grid-template-columns: auto minmax(0, 1fr);
  align-items: center;
  gap: 8px 10px;
  padding: 10px 14px;
  border-radius: 8px;
  background: var(--good-wash);
}

.verdict.bad { --tone: var(--bad); background: var(--bad-wash) }
.verdict > :global(svg), strong { color: var(--tone) }
