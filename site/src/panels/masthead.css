header {
  position: relative;
  display: flex;
  align-items: start;
  justify-content: space-between;
  max-width: var(--page-width);
  margin: 0 auto;
  padding: 0.9rem var(--gutter);
}

hgroup { display: grid; gap: 0 }
h1 { margin: 0; font-size: clamp(1.25rem, 3.4vw, 2rem); font-weight: 600; line-height: 1.15 }
p { margin: 0; color: var(--ivory); font-size: 0.85rem; text-shadow: 0 0 4px var(--night), 0 0 8px var(--night) }
.tools { display: flex; gap: 0.35rem }
.tools button { border-radius: 2rem; background: #0a122666; color: var(--ivory) }
.tools button:hover { background: #0a1226b0 }
.help { padding-inline: 0.7rem }

/* These may run on under the tools. Sails pass behind them, so they have a dark ground. */
.ways { display: flex; gap: 0.35rem; width: 0; margin-top: 0.4rem }
.ways > * { flex: none; border-radius: 2rem; background: #0a1226b0; color: var(--ivory) }
.ways > :hover { background: var(--night) }

@media (max-height: 500px) and (min-width: 640px) {
  header { padding: 0.4rem 0.6rem }
  h1 { font-size: 1rem }
  p { font-size: 0.75rem }
  .tools { gap: 0 }
  .help span { display: none }
}
