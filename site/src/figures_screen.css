.report { width: 100%; max-width: 42rem; margin-inline: auto }
.figure-field { padding-bottom: 1rem; border-bottom: 1px solid var(--border) }
.figure-field label { display: grid; grid-template-columns: 1fr min(9rem, 36%); align-items: center; gap: 1rem }
.figure-field small { display: block; font-weight: normal; color: var(--muted-foreground) }
.figure-field label > span { grid-column: auto }
.figure-field input { min-width: 0; font-variant-numeric: tabular-nums }
