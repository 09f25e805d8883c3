.slips { --gap: 0.6rem; border-color: transparent; background: var(--warning-soft) }
