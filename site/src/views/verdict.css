.verdict {
  --tone: light-dark(#2f6b1f, #9bd27f);

  display: grid;
  grid-template-columns: auto minmax(0, 1fr);
  align-items: center;
  gap: 8px 10px;
  padding: 10px 14px;
  border-radius: 8px;
  background: color-mix(in srgb, var(--tone) 11%, transparent);
}

.verdict.bad { --tone: light-dark(#b3261e, #ff9c92) }
.verdict > :global(svg), strong { color: var(--tone) }
