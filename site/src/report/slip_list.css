.slips { --gap: 0.6rem; border-color: transparent; background: var(--warning-soft) }

@media screen {
  .slips { max-height: 22rem; overflow-y: auto }
}
