@import "stet/look";

@palette { color: #f5c86b; gray: cool }

/* Each view's own styles are in the .css file beside it. */
:root {
  --night: #0a1226;
  --panel: #111c36;
  --hairline: #9db4e626;
  --mist: #9aa9c7;
  --ivory: #f6efdf;
  --gold: #f5c86b;
  --alarm: #ff8b84;
  --lane-height: clamp(2.5rem, 5.4vh, 3.4rem);
  --costs-height: 3.9rem;
  --page-width: 84rem;
  --gutter: clamp(0.6rem, 2vw, 1.5rem);
  --font-heading: "Iowan Old Style", "Palatino Linotype", Palatino, Georgia, "Liberation Serif", serif;

  /* This fits the longest prompt, so that the chart never moves under a finger. */
  --tray-height: 5.2rem;
}

/* It's always dusk here, so the look's grays give way to blues. */
:root, .dark {
  --background: light-dark(white, #0a1226);
  --card: light-dark(white, #111c36);
  --popover: light-dark(white, #172446);
  --muted: light-dark(#f6f7fa, #172446);
  --secondary: light-dark(#eff1f6, #1b284b);
  --accent: light-dark(#e5e8f0, #202e54);
}

main { color: var(--ivory) }

/* A buoy has the same color wherever it's drawn. */
.buoy-tern { --bell: #86d6ff }
.buoy-gull { --bell: #8fe6b0 }
.buoy-puffin { --bell: #ffa172 }
.buoy-seal { --bell: #f99bcb }
.buoy-whale { --bell: #b4a6ff }

/* A regatta's rolls and an ending's review each add a row. */
main { --rolls-room: 0rem; --review-room: 0rem }
main.regatta { --rolls-room: 1.8rem }
main:has([id="review"]) { --review-room: calc(var(--costs-height) + 0.8rem) }

/* The picture gets whatever height the dice and the chart leave over. */
.window {
  --spare-height: calc(100svh - 7.6rem - var(--tray-height) - 5 * var(--lane-height) - var(--rolls-room) - var(--review-room));
  position: relative;
  height: clamp(13.5rem, var(--spare-height), 30vw);
}

.deck {
  display: grid;
  grid-template-columns: minmax(0, 1fr) auto;
  grid-template-rows: minmax(var(--tray-height), auto);
  align-items: center;
  gap: 0.7rem;
  max-width: var(--page-width);
  margin: 0 auto;
  padding: 0 var(--gutter) 0.75rem;
}

.eyebrow { color: var(--mist); font-size: 0.7rem; letter-spacing: 0.1em; text-transform: uppercase }
.prompt h2 { margin: 0; font: 600 1.45rem/1.2 var(--font-heading); font-variant-numeric: lining-nums }
.prompt p { margin: 0; color: #bcc8e0; font-size: 0.9rem }

dialog { border: 1px solid var(--hairline); background: var(--panel); color: var(--ivory) }
dialog.roomy { width: min(40rem, 100vw - 1rem); max-width: none }
dialog h2 { font: 600 1.6rem var(--font-heading); outline: none }

@media (max-width: 1180px) {
  :root { --tray-height: 6.7rem }
  .prompt h2 { font-size: 1.15rem }
}

@media (max-width: 900px) {
  .window { height: clamp(13.5rem, var(--spare-height) - 4.5rem, 52vw) }
  .deck { grid-template-columns: minmax(0, 1fr) }
}

@media (max-width: 700px) {
  :root { --tray-height: 10.8rem }
  .prompt p { font-size: 0.85rem; line-height: 1.3 }
  .lookout { text-align: center }
}

/* On a phone on its side, the chart has the whole height, and all the rest goes beside it. */
@media (max-height: 500px) and (min-width: 640px) {
  main { display: grid; grid-template: auto auto 1fr / clamp(17rem, 32vw, 26rem) minmax(0, 1fr); min-height: 100svh }
  .window { height: auto; min-height: 9.5rem }
  .deck { display: contents }
  .deck > * { grid-column: 1; margin: 0.3rem 0.6rem 0 }
  .prompt h2 { font-size: 1rem }
  .prompt p { font-size: 0.8rem; line-height: 1.25 }
  .lookout { text-align: center }
}

@media (prefers-reduced-motion: reduce) {
  * { animation: none !important; transition: none !important; scroll-behavior: auto !important }
}
