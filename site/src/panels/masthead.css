header {
  position: relative;
  display: flex;
  align-items: start;
  justify-content: space-between;
  max-width: var(--page-width);
  margin: 0 auto;
  padding: 0.9rem var(--gutter);
}

hgroup { display: grid; gap: 0 }
h1 { margin: 0; font-size: clamp(1.25rem, 3.4vw, 2rem); font-weight: 600; line-height: 1.15 }
p { margin: 0; color: var(--ivory); font-size: 0.85rem; opacity: 0.85 }
.tools { display: flex; gap: 0.35rem }
.tools button, .ways a { border-radius: 2rem; background: #0a122666; color: var(--ivory) }
.tools button:hover, .ways a:hover { background: #0a1226b0 }
.help { padding-inline: 0.7rem }
.ways { display: flex; flex-wrap: wrap; align-items: center; gap: 0 0.7rem; margin-top: 0.3rem }
.ways a { border: 1px solid var(--hairline) }
.start-over { color: var(--ivory); font-size: 0.85rem; opacity: 0.85 }
