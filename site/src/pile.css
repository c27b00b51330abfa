.layer { display: grid; grid-template-columns: minmax(0, 2fr) 8rem minmax(0, 3fr) 8rem; column-gap: 1rem; align-items: center }
.layer:not(.heading) { border-top: 1px solid var(--border) }
.layer a { -webkit-line-clamp: 1; color: inherit; text-decoration: none }
.layer a:hover { text-decoration: underline }
.layer svg { display: block; width: 100%; height: 3.5rem }
.heading svg { height: 2rem; fill: currentColor }

.layer .bar { --color: var(--chart-1); fill: var(--color) }
.layer .bar.danger { --color: var(--destructive) }
.waiting .bar { fill-opacity: .1; stroke: var(--color); stroke-width: 1.5; stroke-dasharray: 4 3 }
.waiting .amount { font-style: italic; font-weight: 400 }

@media (width < 48rem) {
  .layer { grid-template-columns: minmax(0, 1fr) 6.5rem; row-gap: .25rem; padding-block: .5rem }
  .layer svg { height: 2rem }
}
