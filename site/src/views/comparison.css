.suited { display: inline-flex; flex-wrap: wrap; align-items: center; gap: 3px; vertical-align: middle }
.count { margin-left: 6px }
.pip { width: 9px; height: 16px; border: 1px solid var(--input); border-radius: 3px }
.pip.lit { border-color: var(--good); background: var(--good) }

/* The line keeps an offer's count apart from the plain "Try", which gives a different one. */
.offer {
  display: inline-flex;
  flex-wrap: wrap;
  align-items: center;
  gap: 2px 10px;
  padding-left: 12px;
  border-left: 2px solid var(--border);
}

/* With circuits there are eight columns, so the long headings and the losses wrap to make room. */
.comparison :global(table) { min-width: 0 }
.comparison :global(th:nth-child(n + 4) button) { height: auto; text-align: end; white-space: normal }
.offered-loss { white-space: normal }
