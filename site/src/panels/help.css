figure { margin: 0.8rem 0; padding: 0.4rem 0.4rem 0.6rem; border-radius: 12px; background: var(--night) }
figcaption { color: var(--mist); font-size: 0.85rem; text-align: center }
ul { display: grid; gap: 0.5rem; margin: 0; padding: 0; color: #bcc8e0; list-style: none }
li { margin: 0 }
b { color: var(--ivory) }
.keys { margin: 1rem 0 0; color: var(--mist); font-size: 0.85rem }

svg { display: block; width: 100%; height: auto }
circle { fill: var(--bell) }
rect { fill: var(--bell); opacity: 0.17 }
text { fill: var(--mist); font-size: 11px; text-anchor: middle }
.listening { fill: var(--night); stroke: var(--bell); stroke-width: 2 }
.boat { --hull: #a98c55; --sail: var(--gold) }
.line { stroke: var(--gold); stroke-width: 2 }
.sum { fill: var(--gold); font: 600 16px var(--font-heading); text-anchor: start }
