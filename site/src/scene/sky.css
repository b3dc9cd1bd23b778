.by-day, .by-night, .sun, .clouds, .glitter { transition: opacity 0.8s linear, translate 0.8s linear }
.by-day { opacity: calc(1 - var(--dusk) * 1.1) }
.by-night { opacity: calc(var(--dusk) * 2 - 0.9) }
.sun { translate: 0 calc(var(--dusk) * 150px); opacity: calc(2 - var(--dusk) * 2.4) }

.clouds {
  stroke: #ffd0b8;
  stroke-width: 7;
  stroke-linecap: round;
  opacity: calc(0.26 - var(--dusk) * 0.21);
}

.glitter {
  stroke: #fff1c4;
  stroke-width: 2;
  stroke-linecap: round;
  opacity: calc(0.65 - var(--dusk) * 0.45);
}

.wavelets { fill: #cdd8ff22; animation: drift 5s ease-in-out infinite alternate }

@keyframes drift {
  to { translate: 16px 1px }
}

/* A narrow picture has the masthead's buttons where the moon would be. */
@media (max-width: 900px), (max-height: 500px) {
  .moon { translate: -10px 48px }
}
