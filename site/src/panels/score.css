dl { display: flex; margin: 0; text-align: center }
div { min-width: 5.2rem }
div + div { border-left: 1px solid var(--hairline) }
dd { margin: 0; font: 600 1.9rem/1.1 var(--font-heading); font-variant-numeric: lining-nums }
small { color: var(--mist); font-size: 1rem }
#coins { color: var(--gold) }
#target { color: var(--mist) }

@media (max-width: 900px) {
  dl { justify-content: center; order: 1 }
}

@media (max-height: 500px) and (min-width: 640px) {
  dl { justify-content: center; align-self: end; padding-bottom: 0.3rem }
  dd { font-size: 1.4rem }
}
