.tray { display: flex; align-items: center; gap: 0.6rem 1.5rem }
.dice { display: flex; flex: none; gap: 0.7rem }

.die {
  width: 3.6rem;
  height: 3.6rem;
  padding: 0;
  border-radius: 20%;
  box-shadow: 0 4px 0 #a79c84, 0 9px 14px #0008;
  cursor: pointer;
  transition: translate 0.15s, opacity 0.3s;
  animation: tumble 0.5s cubic-bezier(0.2, 0.8, 0.3, 1.15) backwards;
}

.die:nth-child(2) { animation-delay: 0.06s }
.die:nth-child(3) { animation-delay: 0.12s }
.die:hover { translate: 0 -2px }

.die[aria-pressed="true"] {
  --bell: white;
  translate: 0 -7px;
  box-shadow: 0 4px 0 #b9b4a8, 0 0 22px #ffffff90;
}

.dice:has([aria-pressed="true"]) [aria-pressed="false"] { opacity: 0.55 }

@keyframes tumble {
  from { opacity: 0; transform: translate(-1.5rem, -1rem) rotate(-200deg) scale(0.5) }
}

@media (max-width: 700px) {
  .tray { align-self: stretch; flex-direction: column-reverse; padding-bottom: 4px; text-align: center }
  .prompt { margin-block: auto }
}

@media (max-height: 500px) and (min-width: 640px) {
  .tray { flex-direction: column; gap: 0.5rem; padding: 0.3rem 0 0; text-align: center }
  .die { width: 2.9rem; height: 2.9rem }
}
