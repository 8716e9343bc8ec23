h3, p { margin: 0 }
.races { padding: 0; list-style: none }
.races li { display: grid; align-items: center; gap: 0.75rem 2.5rem; padding-block: 1rem }
.races li + li { border-top: 1px solid var(--border) }
@media (min-width: 52rem) {
  .races li { grid-template-columns: 15rem 1fr 1fr }
}
.result h3 { font-size: 0.875rem; font-weight: 500 }
.result strong { margin-inline-end: 0.25rem; font-size: 1.25rem }
.margins { display: grid; gap: 0.25rem }
.margins p { padding-inline-start: 2.5rem; text-indent: -2.5rem; overflow-wrap: anywhere }
.margins b { display: inline-block; width: 2.5rem; text-indent: 0; white-space: pre }
.track { position: relative; height: 4px; margin: 0.75rem 0.5rem; border-radius: 2px; background: var(--border) }
.dot { --size: 0.75rem; position: absolute; top: 50%; width: var(--size); height: var(--size); margin: calc(var(--size) / -2); border-radius: 50%; background: var(--muted-foreground); opacity: 0.6 }
.dot.own { --size: 1.25rem; z-index: 1; border: 2px solid var(--background); background: var(--primary-text); opacity: 1 }
.ends { display: flex; justify-content: space-between; color: var(--muted-foreground) }
