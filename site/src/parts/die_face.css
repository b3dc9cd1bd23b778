svg { display: block; width: 100%; height: auto }
.ivory { fill: var(--bell, var(--ivory)) }
.pip { fill: var(--night) }
