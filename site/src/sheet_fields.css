.figure-field { padding-bottom: 1rem; border-bottom: 1px solid var(--border) }
.figure-field label, .worked-out { display: grid; grid-template-columns: 1fr min(9rem, 36%); align-items: center; gap: 1rem }
.figure-field small { display: block; font-weight: normal; color: var(--muted-foreground) }
.figure-field label > :is(span, input) { grid-column: auto }
.figure-field input { min-width: 0; font-variant-numeric: tabular-nums }
.figure-field.stack { --gap: 0.5rem }
.worked-out { font-weight: 500 }
.worked-out output { font-size: 1.25rem; font-weight: 650; font-variant-numeric: tabular-nums; overflow-wrap: anywhere }
.count label > span { font-weight: normal; overflow-wrap: anywhere }
