@import "stet/look";

@palette { color: #27468c }

:root {
  --radius: 0.625rem;
  --night: #15254d;
  --brass: #e9b949;
}

.brand { line-height: 1.1 }
.brand svg { color: var(--brass); background: var(--night) }
.stats { margin-bottom: 1rem }
p.alert { max-width: none }
.withdrawn { overflow-wrap: anywhere }
th, th button { white-space: normal }
.pin-first th button { height: auto; padding-block: 0.3125rem; line-height: 1.125rem }
/* A table's box has padding in the page's margin, where columns would scroll out beside a pinned one. */
.pin-first { margin-inline-start: 0; padding-inline-start: 0 }
.pin-first th:first-child button { margin-inline-start: 0; padding-inline-start: 0; outline-offset: -2px }
td.wrap { overflow-wrap: anywhere }
.row-buttons { display: flex; justify-content: end; gap: 0.25rem }
.field-pair { display: grid; grid-template-columns: 1fr 1fr; gap: 1rem }
.stacked { display: grid; gap: 0.125rem; padding-block: 0.25rem }
.stacked small { color: var(--muted-foreground); font-weight: normal }
/* A hotel's name stays level with its buttons, however long its note is. */
.submissions td { vertical-align: baseline }
dialog.from-cell { text-align: start; white-space: normal }

/* Signing in */
.welcome { display: grid; align-items: center; gap: 2rem; padding-bottom: 2rem }
.pitch { display: grid; align-content: center; align-self: stretch; gap: 1rem; padding: clamp(1.5rem, 6vw, 5rem); background: var(--night); color: white }
.pitch svg { width: 3.5rem; height: 3.5rem; color: var(--brass) }
.pitch h1 { margin: 0; font-size: clamp(1.75rem, 4vw, 3rem); line-height: 1.1 }
.pitch p { margin: 0; max-width: 28rem; font-size: 1.125rem; color: #cdd7f0 }
@media (min-width: 52rem) {
  .welcome { grid-template-columns: 1fr 1fr; min-height: 100dvh; gap: 0; padding: 0 }
}
.sign-in { width: min(100%, 100vw - 2rem); max-width: 24rem; margin-inline: auto }
.signed-out { visibility: hidden }
.sign-in-again { width: 26rem; border: 0; background: none; box-shadow: none }
.sign-in-again[open] { display: grid; gap: 1rem }
.sign-in-again > .row { order: -1 }
.sign-in-again::backdrop { background: var(--background) }

/* Places and points */
.medal-1 { --medal: #f0c65a }
.medal-2 { --medal: #c9d0dc }
.medal-3 { --medal: #e2ad82 }
.place { display: inline-grid; flex: none; place-items: center; min-width: 2rem; height: 2rem; border-radius: 1rem; background: var(--medal, var(--muted)); font-weight: 650; font-variant-numeric: tabular-nums }
.place:is(.medal-1, .medal-2, .medal-3) { color: var(--night) }
.entrant { display: flex; align-items: center; gap: 0.75rem; line-height: 1.25rem }
.hotel-name { width: max-content; max-width: min(18rem, 30vw); white-space: normal; overflow-wrap: anywhere; font-weight: 600; text-decoration: none }
a.hotel-name:hover { text-decoration: underline }
tr:has(.own-hotel) { --row-background: color-mix(in srgb, var(--primary) 9%, var(--background)) }
.movement { margin-inline-start: auto; font-size: 0.75rem; font-weight: 600 }
.total { font-size: 1.125rem }
.score { display: inline-flex; align-items: center; gap: 0.625rem }
.points { display: inline-block; min-width: 2.25rem; padding: 0.125rem 0.25rem; border-radius: 0.375rem; background: color-mix(in srgb, var(--primary) calc(var(--share, 20%) * 0.35), transparent); text-align: center; font-weight: 650 }
.points.winner { background: #f0c65a; color: var(--night) }
.average-row { --row-background: var(--muted); font-weight: 600 }
/* This leaves room for the points, so that an average lines up with the figures above it. */
.average-row .stacked { padding-inline-end: 2.875rem }
select.period { width: auto }
.reminder { padding: 0.75rem 1rem; border-radius: var(--radius); background: var(--muted) }
.account { align-items: start }
.scoring-note { margin-top: 1rem }
.more-measures { display: flex; align-items: center; justify-content: end; gap: 0.375rem; max-width: none; color: var(--primary-text); font-weight: 600 }
