.subtotal-box { padding-block: .3rem; white-space: nowrap }
.parts-fields { display: grid; grid-template-columns: repeat(auto-fit, minmax(min(16rem, 100%), 1fr)); gap: .5rem; padding: 0 0 .5rem .75rem; border-inline-start: 3px solid var(--border) }
