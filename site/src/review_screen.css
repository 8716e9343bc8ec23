.averages { display: grid; grid-template-columns: repeat(auto-fill, minmax(min(21rem, 100%), 1fr)); gap: 0.5rem 1.5rem; margin-block: 0 1rem; overflow-wrap: anywhere }
.averages dt { color: var(--foreground); font-weight: 600 }
.averages dd { margin: 0; color: var(--muted-foreground) }
