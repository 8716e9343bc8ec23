.advice { display: flex; flex-direction: column; align-self: stretch; gap: 0.375rem; padding: 1.5rem; border-radius: var(--radius); overflow-wrap: anywhere }
.chance { --highlight: var(--brass); background: var(--night); color: white }
.threat { --highlight: light-dark(#a63d17, #f6a585); background: light-dark(#fdf1ea, #33211b) }
h2, h3, p { margin: 0 }
h2 { display: flex; align-items: center; gap: 0.5rem; margin-bottom: 0.625rem; color: var(--highlight); font-size: 0.9375rem }
h3 { font-size: 1.125rem }
.figures { font-size: clamp(1.625rem, 3vw, 2.25rem); font-weight: 650; line-height: 1.2 }
.figures small { margin-inline: 0.25rem; font-size: 1rem; font-weight: normal }
.figures b, .stake { color: var(--highlight); font-weight: 650 }
.stake { margin-top: auto; padding-top: 0.625rem }
