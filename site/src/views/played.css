.played { grid-column: 1 / -1 }
#reel { margin: 0 1rem 0.4rem; overflow-x: auto; user-select: none }
.tape { position: relative; overflow-x: clip }

.ruler { position: relative; display: flex; color: var(--muted-foreground); font-size: 0.65rem; line-height: 1rem }
.ruler span { flex: 1 1 0; min-width: 0; background: var(--desk); box-shadow: inset 1px 0 var(--paper); text-align: center }
.ruler .marked { box-shadow: inset 2px 0 var(--muted-foreground) }
.ruler .now { background: var(--playhead); color: var(--paper); font-weight: 700 }

svg { display: block; width: 100%; height: clamp(2.5rem, 20dvh - 5.5rem, 9rem) }
.ribbon { fill: var(--pass); fill-opacity: 0.38; stroke: var(--paper); vector-effect: non-scaling-stroke }
.thread { fill: var(--playhead); fill-opacity: 0.7; stroke: var(--playhead); vector-effect: non-scaling-stroke }

#playhead { scroll-margin-inline: 6rem }
#lane { position: relative; height: 2.6rem; margin: 0; padding: 0; list-style: none; contain: strict }

#lane li {
  position: absolute;
  inset-block: 0;
  display: grid;
  place-content: center;
  margin: 0;
  overflow: hidden;
  background: var(--pass);
  box-shadow: inset 1px 0 var(--paper);
  color: #1b1713;
  font-size: 0.8rem;
  line-height: 1.15;
  text-align: center;
  white-space: nowrap;
}

#lane .leapt-to { box-shadow: inset 2px 0 #1b1713 }
#lane small { color: inherit; font-size: 0.62rem }

.cues { position: relative; height: 1.8rem }

/* A time that doesn't fit wraps out of sight, so that it's never cut in half. */
.cue {
  position: absolute;
  inset-block: 0;
  display: flex;
  flex-wrap: wrap;
  align-content: start;
  align-items: center;
  justify-content: start;
  gap: 1rem 0.3rem;
  padding: 0.35rem 0 0;
  overflow: hidden;
  border-radius: 0;
  font-size: 0.75rem;
}

.cue:hover { color: var(--primary-text) }
.cue span { color: var(--muted-foreground) }
