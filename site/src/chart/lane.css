.lane { width: 100%; height: var(--lane-height); padding: 0; border-radius: 0; background: none; cursor: default; outline-offset: -2px }

.lane.open {
  --head-color: color-mix(in srgb, var(--bell) 16%, var(--panel));
  background: color-mix(in srgb, var(--bell) 8%, transparent);
  cursor: pointer;
}

.socket { flex: none; width: 1.7rem; height: 1.7rem; border-radius: 20% }
.socket.vacant { border: 1.5px dashed var(--bell); opacity: 0.7 }
.open .socket { box-shadow: 0 0 12px var(--bell); animation: beckon 0.8s ease-in-out infinite alternate }

@keyframes beckon {
  from { opacity: 0.4 }
  to { opacity: 1 }
}

.label { display: grid; text-align: left }
small { color: var(--mist); font-size: 0.7rem; line-height: 1.1 }
b { color: var(--bell); font: 600 1rem/1.1 var(--font-heading) }

.hoop {
  z-index: 1;
  width: min(100%, 1.6rem);
  aspect-ratio: 1;
  border: 2px solid var(--bell);
  border-radius: 50%;
  background: var(--panel);
}

.hoop.lost { border: 2px dotted #66738f }

.stay, .ghost-stay {
  width: calc(100% - 4px);
  height: 1.6rem;
  border-radius: 0.8rem;
  background: color-mix(in srgb, var(--bell) 17%, transparent);
}

.dot, .ghost-dot {
  z-index: 2;
  width: 1.1rem;
  height: 1.1rem;
  border-radius: 50%;
  background: var(--bell);
  color: var(--night);
  font-size: 0.72rem;
  font-weight: 700;
  line-height: 1.1rem;
  text-align: center;
}

.ghost-stay { border: 1px dashed var(--bell); background: none; opacity: 0.25 }
.ghost-dot { color: transparent; scale: 0.45; transition: scale 0.12s }

.lane.aimed {
  --head-color: color-mix(in srgb, var(--bell) 26%, var(--panel));
  background: color-mix(in srgb, var(--bell) 17%, transparent);
}

.aimed .ghost-stay { opacity: 0.9 }
.aimed .ghost-dot { background: white; color: var(--night); scale: 1 }

.dot.struck { animation: strike 0.4s ease-out }

@keyframes strike {
  from { scale: 1.7; background: white; box-shadow: 0 0 16px 4px var(--bell) }
}

@media (max-width: 700px), (max-height: 500px) {
  .socket { width: 1.35rem; height: 1.35rem }
  b { font-size: 0.85rem }
}
