.flagged-months { display: grid; grid-template-columns: repeat(auto-fit, minmax(min(24rem, 100%), 1fr)); gap: 1rem }
article { align-content: start; border-inline-start: 4px solid var(--destructive) }
.flagged-line { display: grid; grid-template-columns: minmax(0, 20rem) auto; gap: 1rem; align-items: center }
