.what-if { padding-top: 0.75rem; display: flex; flex-direction: column-reverse; gap: 1.5rem 2.5rem }
.sliders { display: grid; align-content: center; gap: 1rem }
.slider { display: grid; grid-template-columns: 1fr minmax(5rem, auto); align-items: center; gap: 0.25rem 1rem }
.slider > span { grid-column: 1 / -1 }
.slider small { display: block; font-variant-numeric: tabular-nums; overflow-wrap: anywhere }
.slider input { width: 100%; min-width: 0; scroll-margin-top: 9rem }
.slider .reversed { direction: rtl }
.slider strong { text-align: end; font-variant-numeric: tabular-nums }

/* On a phone, the result is above the sliders, where no hand covers it, and stays under the top bar. */
.outcome { position: sticky; top: 3.25rem; z-index: 1; display: grid; grid-template-columns: 1fr auto; align-items: center; padding: 0.625rem 1rem; border-radius: var(--radius); background: var(--muted); text-align: end }
.outcome strong { grid-row: span 2; font-size: 1.5rem; line-height: 1.2; text-align: start }
@media (min-width: 52rem) and (min-height: 32rem) {
  .what-if { display: grid; grid-template-columns: 1fr 16rem }
  .outcome { position: static; grid-template-columns: none; place-content: center; gap: 0.25rem; padding: 1.25rem; text-align: center }
  .outcome strong { grid-row: auto; font-size: 2rem; text-align: center }
}
@media (min-width: 52rem) {
  .slider { grid-template-columns: 16.5rem 1fr minmax(5rem, auto) }
  .slider > span { grid-column: auto }
}
