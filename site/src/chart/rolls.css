.rolls { height: var(--rolls-room) }
.roll { display: flex; align-self: end; gap: 2px }
.roll span { width: 1.25rem }
