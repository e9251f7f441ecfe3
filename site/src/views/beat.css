.lamps { display: flex; gap: min(0.3em, 1%); height: var(--lamp-height, 3.4em) }

.lamp {
  --glow: #fff3d6;
  position: relative;
  display: grid;
  flex-basis: 0;
  place-content: center;
  min-width: 0;
  border-radius: 0.45em;
  background: rgb(255 255 255 / 0.09);
  color: var(--muted-foreground);
  container-type: inline-size;
}

.lamp:first-child { --glow: #ff8a3d }
.counting .lamp { --glow: #7fd4ff }
.lamp b { position: relative; font-size: min(var(--lamp-height, 3.4em) * 0.45, 75cqw) }
.lit { color: #1b1713 }

.flash {
  position: absolute;
  inset: 0;
  border-radius: inherit;
  background: var(--glow);
  box-shadow: 0 0 1.2em var(--glow);
  animation: fade 0.3s ease-out forwards;
}

.flash.steady { animation-duration: 0s }

@keyframes fade { to { opacity: 0.8; box-shadow: none } }
@media (prefers-reduced-motion: reduce) { .flash { animation-duration: 0s } }

.readout { display: flex; align-items: baseline; gap: 0.8em; font-variant-numeric: tabular-nums; white-space: nowrap }
.readout b { margin-right: auto }
.readout > span { overflow: hidden; text-overflow: ellipsis }
