.hull { fill: var(--hull) }
.sail { fill: var(--sail); transition: fill 0.3s }
.spar { fill: none; stroke: var(--hull); stroke-width: 2.5; stroke-linecap: round }
