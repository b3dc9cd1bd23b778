.vessel {
  --hull: #0d1430;
  --sail: #d9d2e6;
  translate: calc(var(--away) * 105px) 208px;
  transition: translate 0.6s linear, opacity 1s, scale 1s;
}

.paid { --sail: #ffd57a }
.home { opacity: 0; scale: 0.6 }
.wake { stroke: #0d143060; stroke-width: 2.5; stroke-linecap: round }
.pitching { animation: pitch 1.9s ease-in-out infinite alternate }
.vessel:nth-child(even) .pitching { animation-delay: -1.1s }
.lantern { fill: var(--night); stroke: var(--bell); stroke-width: 1.8 }
.lantern.lit { fill: var(--bell) }

.payment {
  fill: #ffe6a8;
  stroke: #0a122690;
  stroke-width: 3;
  paint-order: stroke;
  font: 700 28px var(--font-heading);
  text-anchor: middle;
  opacity: 0;
  animation: rise 1.8s ease-out;
}

@keyframes pitch {
  from { rotate: -1.6deg }
  to { rotate: 1.6deg }
}

@keyframes rise {
  0%, 60% { opacity: 1 }
  100% { translate: 0 -26px }
}
