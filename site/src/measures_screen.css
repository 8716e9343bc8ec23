.measure-row { flex: 1; padding-block: 0.25rem }
.measure-row small { display: block }
.measure-row > :first-child { min-width: 0; overflow-wrap: anywhere }
