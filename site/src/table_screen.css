.podium { display: flex; flex-wrap: wrap; gap: 1.25rem 2rem; padding: 1.5rem; list-style: none; border-radius: var(--radius); background: var(--night); color: white }
.podium li { display: flex; flex: 1 1 12rem; align-items: center; gap: 0.875rem }
.podium :global(svg) { flex: none; width: 2.25rem; height: 2.25rem; color: var(--medal) }
.podium strong { display: block; font-size: 1.125rem }
.podium small { color: #cdd7f0 }
