@import "stet/look";

/* Ink on ledger paper. Red and amber are kept for what needs attention. */
@palette { color: #1f4e79; gray: warm }

:root {
  --font-heading: "Iowan Old Style", "Palatino Linotype", Charter, Georgia, serif;
  --radius: 6px;
  --gauge-width: 9rem;
}

/* A name or a reference may be one long word, which mustn't push the figures out of sight. */
h1, h2, p, small, td.wrap { overflow-wrap: anywhere }

.brand { font-family: var(--font-heading); white-space: nowrap }
.own-name { max-width: 16rem; overflow: hidden; text-overflow: ellipsis }
nav .badge { padding-inline: .45em; border-radius: 1em; background: var(--primary); color: var(--primary-foreground); font-weight: 600 }
article.card :is(p, h2, h3, ul, .alert), article.card > * { margin-block: 0 }
.columns { align-items: start }
.stats { padding-bottom: .75rem }
.stats dd { font-size: clamp(1.25rem, 2.4vw, 1.875rem); overflow-wrap: anywhere }
.with-side { --column-width: 21rem; --gap: 2rem }
.amount { text-align: end; font-variant-numeric: tabular-nums }
textarea.tall { min-height: 9rem }
.excerpt { display: -webkit-box; -webkit-box-orient: vertical; -webkit-line-clamp: 2; overflow: hidden; overflow-wrap: anywhere }
.figure { font-size: 1.5rem }
.written { white-space: pre-line; overflow-wrap: anywhere }
.spaced { white-space: pre-wrap }
.readable { max-width: 50rem }
label.short { max-width: 14rem }
.draft button + button { margin-inline-start: .5rem }
.subline { display: block; color: var(--muted-foreground); font-weight: 400 }

.doorstep { --gap: 1.25rem; max-width: 26rem; margin-inline: auto; padding: 12vh 1rem 2rem }
.doorstep .brand { display: flex; align-items: center; gap: .5rem; color: var(--primary-text); font-size: 1.5rem; font-weight: 600; text-decoration: none }
.signed-out { visibility: hidden }
.sign-in-again { width: 26rem; border: 0; background: none; box-shadow: none }
.sign-in-again[open] { display: grid; gap: 1rem }
.sign-in-again > .row { order: -1 }
.sign-in-again::backdrop { background: var(--background) }

.gauge { display: inline-block; width: var(--gauge-width); height: 1.25rem; vertical-align: middle }
/* A gauge and its heading both stand at their column's end, so this moves the heading to its middle. */
th .over-gauge { padding-inline-end: calc(var(--gauge-width) / 2 - .5em) }
svg .band { fill: color-mix(in srgb, var(--foreground) 7%, transparent) }
svg .edge { stroke: var(--muted-foreground) }
svg .zero { stroke: var(--muted-foreground); opacity: .35 }
svg .bar { fill: var(--success-mark) }
svg .bar.warning { fill: var(--warning-mark) }
svg .bar.danger { fill: var(--destructive) }

.impact { padding: .75rem; border: 1px solid var(--border); border-radius: var(--radius) }
tr:has(.parts) { --row-background: color-mix(in srgb, var(--foreground) 5%, var(--background)); padding-inline: .5rem; font-weight: 600 }
.restated { color: var(--primary-text); font-weight: 700 }
.back { display: inline-flex; align-items: center; gap: .25rem; width: fit-content; margin-bottom: .25rem; text-decoration: none }

@media (width < 66rem) {
  .own-name { display: none }
  .stats { grid-template-columns: 1fr 1fr }
  table { --gauge-width: 5rem }
}

@media print { .screen-only { display: none } }
