/* The margins keep the button from making its row taller. */
.rename { margin-block: -.5rem; margin-inline-start: .125rem; color: var(--muted-foreground); vertical-align: middle }
