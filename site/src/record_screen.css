.entries { --gap: .5rem }
.entry { display: grid; grid-template-columns: 2fr 1fr 1fr 5.5rem 2.25rem; gap: .5rem; align-items: start }
.entry input { width: 100% }

@media (width < 48rem) {
  .entries { --gap: 1.25rem }
  .entry { grid-template-columns: 1fr 1fr 2.25rem }
  .entry > :first-child { grid-column: 1 / -1 }
  .entry > :global(label) { order: 1; grid-column: 1 / -1 }
  .entry.wide-only { display: none }
}
