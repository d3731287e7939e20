.timeline { position: relative; display: block; flex: 1; min-width: 10rem; height: 2.1rem }

.track, .attempt, .pin { position: absolute }

.track { top: 1.35rem; left: 0; height: 2px; background: var(--input); opacity: 0.4 }

.attempt {
  top: 0.8rem;
  overflow: hidden;
  border-radius: 4px;
  background: var(--tone-mark);
  color: #111;
  font-size: 0.72rem;
  font-weight: 700;
  line-height: 1.2rem;
  text-align: center;
  white-space: nowrap;
}

.pin { top: 0.1rem; translate: -50% }

.hinted, .stumbled { width: 0.5rem; height: 0.5rem }
.hinted { rotate: 45deg; background: var(--warning-mark) }
.stumbled { border-radius: 50%; background: var(--trouble) }
