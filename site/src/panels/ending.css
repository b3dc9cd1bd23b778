.ending { display: flex; flex-wrap: wrap; align-items: center; gap: 0.8rem 1.1rem }
.prompt { flex: 1 1 12rem }
.prompt h2 { color: var(--gold) }
.choices { display: grid; grid-template-columns: auto auto; gap: 0.4rem }
.choices [aria-pressed="true"] { background: var(--ivory); color: var(--night) }

/* This keeps its room while other dice are showing, so that the chart stays put to compare them. */
#review { flex: 1 1 100%; min-height: 1lh; margin: 0; font-size: 0.9rem; line-height: 1.3 }

.play {
  display: grid;
  place-items: center;
  width: 3.6rem;
  height: 3.6rem;
  border-radius: 50%;
  background: var(--gold);
  color: var(--night);
  box-shadow: 0 0 24px #f5c86b50;
  cursor: pointer;
}

.play :global(svg) { width: 1.4rem; height: 1.4rem; fill: currentColor }

@media (max-width: 700px) {
  .choices, .way-back { flex: 1 1 100% }
  .choices button { min-height: 2.5rem }
  #review { min-height: 2lh; font-size: 0.85rem }
}

@media (max-height: 500px) and (min-width: 640px) {
  .ending { gap: 0.4rem 0.7rem }
  .prompt { flex-basis: 9rem }
  .play { width: 2.9rem; height: 2.9rem }
  .choices, .way-back { flex: 1 1 100% }
  .choices button { min-height: 2.25rem; padding-inline: 0.3rem; font-size: 0.75rem }
  #review { font-size: 0.8rem }
}
