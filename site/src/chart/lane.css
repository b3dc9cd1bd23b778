.lane { width: 100%; height: var(--lane-height) }
b { color: var(--bell); font: 600 1rem/1.1 var(--font-heading) }

.hoop {
  z-index: 1;
  width: 1.6rem;
  height: 1.6rem;
  border: 2px solid var(--bell);
  border-radius: 50%;
  background: var(--panel);
}

.hoop.lost { border: 2px dotted #66738f }
