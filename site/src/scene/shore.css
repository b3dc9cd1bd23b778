.far-hills { fill: #23265899 }
.land { fill: #121836 }
.walls { fill: #363c6b }
.roof { fill: #54345a }
.windows { fill: #151b3c; transition: fill 1s }
.halo { opacity: 0; transition: opacity 1s }
.lit .windows { fill: #ffdf8e }
.lit .halo { opacity: 0.7 }

.lighthouse { translate: 440px 191px }
.tower { fill: #cfc6d6 }
.stripes { fill: #a34a5c }
.beam { opacity: calc(var(--dusk) * 1.1 - 0.1); animation: sweep 6s ease-in-out infinite alternate }

@keyframes sweep {
  to { scale: -1 1 }
}

/* A narrow window sees only the middle of the picture, so the shores close in. */
@media (max-width: 900px), (max-height: 500px) {
  .town { transform: translate(110px, 48.5px) scale(0.75) }
  .lighthouse { translate: 250px 191px; scale: 0.8 }
}
