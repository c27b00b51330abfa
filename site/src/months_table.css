/* A table draws a row's link as plain text. */
.month { color: var(--primary-text); text-decoration: underline color-mix(in srgb, currentColor 35%, transparent) }
