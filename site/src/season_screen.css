.lead { width: 8rem }
.lead span { display: block; height: 0.5rem; border-radius: 0.25rem; background: var(--primary-text) }
.total { min-width: 3rem }
.entrant { padding-block: 0.25rem }
.points { min-width: 2.75rem }
