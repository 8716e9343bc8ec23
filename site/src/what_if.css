.what-if { padding-top: 0.75rem; display: grid; gap: 1.5rem 2.5rem }
.sliders { display: grid; align-content: center; gap: 1rem }
.slider { display: grid; grid-template-columns: 1fr 5rem; align-items: center; gap: 0.25rem 1rem }
.slider > span { grid-column: 1 / -1 }
.slider small { display: block; font-variant-numeric: tabular-nums; overflow-wrap: anywhere }
.slider input { width: 100%; min-width: 0 }
.slider .reversed { direction: rtl }
.slider strong { text-align: end; font-variant-numeric: tabular-nums }
.outcome { display: grid; place-content: center; gap: 0.25rem; padding: 1.25rem; border-radius: var(--radius); background: var(--muted); text-align: center }
.outcome strong { font-size: 2rem; line-height: 1.2 }
@media (min-width: 52rem) {
  .what-if { grid-template-columns: 1fr 16rem }
  .slider { grid-template-columns: 16.5rem 1fr 5rem }
  .slider > span { grid-column: auto }
}
