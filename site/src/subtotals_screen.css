.choice { display: grid; grid-template-columns: minmax(0, 1fr) auto auto; column-gap: 1rem; align-items: center }
.start-from { align-items: end }

@media (width < 48rem) {
  .choice { grid-template-columns: minmax(0, 1fr) auto }
  .choice:not(:first-child) { padding-top: .5rem; border-top: 1px solid var(--border) }
  .choice .written { grid-column: 1 / -1 }
  .choice .amount { text-align: start }
}
