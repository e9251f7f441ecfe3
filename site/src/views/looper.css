.looper { position: relative; cursor: crosshair; touch-action: pan-y; clip-path: inset(-3px 0) }

/* The wide shadow fades the bars that are outside the loop. */
.loop {
  position: absolute;
  inset-block: -3px;
  border: solid var(--foreground);
  border-width: 3px;
  border-radius: 5px;
  box-shadow: 0 0 0 100vw color-mix(in srgb, var(--paper) 40%, transparent);
}

.loop::before, .loop::after { content: ""; position: absolute; inset-block: 0; width: 14px; cursor: ew-resize }
.loop::before { left: -12px }
.loop::after { right: -12px }
#loop-end { position: absolute; inset: 0 0 0 auto; scroll-margin-inline: 6rem }

/* The ring is drawn inside, since the track is clipped. */
.looper:focus-visible { outline: none }
.looper:focus-visible::after { content: ""; position: absolute; inset: 0; border: 2px dashed var(--foreground); pointer-events: none }
