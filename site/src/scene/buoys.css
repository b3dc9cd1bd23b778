.bell-buoy {
  --apart: 160px;
  translate: calc(var(--place) * var(--apart)) calc(308px - var(--place) * var(--place) * 3px);
  pointer-events: none;
}

/* Only this box hears the pointer, so bobbing and ripples don't move the target. */
.reach { fill: none; pointer-events: all }
.open .reach { cursor: pointer }

text { fill: var(--bell); font: 600 13px var(--font-heading); text-anchor: middle }
.pool { fill: var(--bell); opacity: 0.14; transition: opacity 0.2s }
.open .pool { opacity: 0.35 }
.aimed .pool { opacity: 0.7 }
.cage { fill: #0a1226a0; stroke: var(--bell); stroke-width: 3; stroke-linejoin: round }
.float, .lamp { fill: var(--bell) }
.shade { fill: #0a122670 }
.bell { fill: #e9bd68; transform-origin: 0 -75px }
.cradle { fill: none; stroke: var(--bell); stroke-width: 2; stroke-dasharray: 5 5; opacity: 0.45 }
.open .cradle { stroke: white; opacity: 1 }
.hovering { --bell: white; opacity: 0.8 }

.bobbing { animation: bob 2.2s calc(var(--place) * 0.7s - 2s) ease-in-out infinite alternate }
.landing { animation: land 0.2s ease-in }
.struck .bell { animation: swing 1.3s ease-out }
.struck .lamp { animation: flash 1s ease-out }

.ripple, .peal {
  fill: none;
  stroke: var(--bell);
  opacity: 0;
  transform-box: fill-box;
  transform-origin: center;
  animation: spread 1.4s ease-out;
}

.peal { fill: color-mix(in srgb, var(--bell) 30%, transparent) }

@keyframes bob {
  from { transform: translateY(2px) rotate(-3deg) }
  to { transform: translateY(-1px) rotate(3deg) }
}

@keyframes land {
  from { opacity: 0; translate: 0 -50px }
}

@keyframes swing {
  0% { rotate: 30deg; fill: white }
  22% { rotate: -22deg }
  45% { rotate: 13deg }
  70% { rotate: -6deg }
}

@keyframes flash {
  from { fill: white; stroke: #fff8; stroke-width: 9 }
}

@keyframes spread {
  from { opacity: 1 }
  to { scale: 3 }
}

@media (max-width: 900px), (max-height: 500px) {
  .bell-buoy { --apart: 112px }
  text { font-size: 18px }
}
