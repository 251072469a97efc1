.not-to-latch b { color: var(--bad) }
