.rolls { height: var(--rolls-room) }
.roll { display: flex; align-self: end; gap: 1px }
.roll span { width: 1.2rem }
