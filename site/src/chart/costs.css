.costs { height: var(--costs-height) }
.cost { position: relative; display: grid; place-self: stretch; align-content: center; gap: 2px; padding: 0 2px 4px; text-align: center }
b { color: var(--alarm); font-size: 0.85rem; line-height: 1.2 }
