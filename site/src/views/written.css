.written { container-type: inline-size }

.staves {
  --per-line: 8;
  --space: 8px;
  display: grid;
  grid-template-columns: repeat(var(--per-line), minmax(0, 1fr));
  grid-auto-rows: max-content;
  align-content: start;
  flex: 1;
  padding: 0 1rem 0.5rem;
  overflow-y: auto;
  outline: none;
  user-select: none;
}

@media (height > 54rem) and (width > 85rem) { .staves { --space: 11px; row-gap: 0.3rem } }
@container (width < 50rem) { .staves { --per-line: 4 } }
@container (width < 26rem) { .staves { --per-line: 3 } }

/* The bars of a line share their five rows, so that the staff runs straight across. */
.bar {
  display: grid;
  grid-row: span 5;
  grid-template: subgrid / minmax(0, 1fr);
  margin-bottom: 0.5rem;
  padding-top: 0.3rem;
  font-size: 0.78rem;
  cursor: pointer;
}

.bar:hover { background: color-mix(in srgb, var(--foreground) 4%, transparent) }
.bar[aria-selected="true"] { background: color-mix(in srgb, #3d8be0 15%, transparent) }
.staves:focus-visible [aria-selected="true"] { box-shadow: 0 2px #3d8be0 }

.above {
  display: flex;
  flex-wrap: wrap;
  align-items: center;
  align-self: end;
  gap: 0 0.25rem;
  min-height: 1.5rem;
  padding-bottom: 0.2rem;
  font-weight: 600;
}

i { font: italic 700 0.85rem / 1.1 var(--font-heading) }

/* A dashed line runs from a rit. or an accel. to a hook at its closing barline. */
.glide { grid-row: 2; display: flex; align-items: center; gap: 0.2rem; min-height: 0.95rem; margin-bottom: 0.2rem }
.reach { flex: 1 0 0.4rem; height: 0.4rem; margin-top: 0.4rem; border-top: 1.5px dashed }
.reach.ends { border-right: 1.5px solid; margin-right: 2px }

.ending {
  grid-row: 3;
  height: 0.85rem;
  margin-bottom: 0.2rem;
  padding-left: 0.25rem;
  border-top: 1.5px solid;
  font: 700 0.78rem / 1 var(--font-heading);
}

.ending.opens { border-left: 1.5px solid; margin-left: 2px }
.ending.closes { border-right: 1.5px solid; margin-right: 2px }

.staff {
  grid-row: 4;
  align-self: end;
  display: flex;
  align-items: center;
  gap: 2px;
  height: calc(4 * var(--space) + 1px);
  border-right: 1px solid;
  background: repeating-linear-gradient(var(--staff-line) 0 1px, transparent 1px var(--space));
}

.looped .staff { background-color: color-mix(in srgb, #ff8a3d 24%, transparent) }
.circling .staff { background-color: color-mix(in srgb, var(--wrong) 18%, transparent) }
.culprit { border-radius: 0.3rem; outline: 2px solid; outline-offset: -1px; color: var(--wrong) }
.bar:last-child .staff { border-right: 4px double }
.beats { position: relative; display: flex; flex: 1; align-items: center; height: 100%; min-width: 0; contain: size layout }
.slash { position: relative; flex-basis: 0; min-width: 0 }

.slash::before {
  content: "";
  display: block;
  width: 3px;
  height: calc(2 * var(--space));
  margin: auto;
  background: var(--muted-foreground);
  transform: skewX(-28deg);
}

/* It keeps to the staff, since a mark is just above that and a typed number's badge just below. */
.beats > .playhead { inset-block: 0 }

/* This beat has begun before its pickup does, and so has no click. */
.slash.begun::before { opacity: 0.35 }

.staff.held { margin-top: 1rem }
.hold { flex-basis: 0; border-top: 3px dotted var(--muted-foreground) }
.fermata { position: absolute; bottom: calc(3 * var(--space)); left: calc(50% - 0.55rem); display: flex; align-items: end }
.fermata small { color: inherit; font-size: 0.7rem; font-weight: 600; line-height: 1.2 }

/* A thick line, a thin one and two dots. */
.repeat {
  --dot: radial-gradient(circle, currentColor 1.8px, transparent 2.4px);
  flex: none;
  width: 14px;
  height: 100%;
  background:
    linear-gradient(90deg, currentColor 4px, transparent 0 6px, currentColor 0 7px, transparent 0),
    var(--dot) 8px calc(1.5 * var(--space) - 2.5px) / 6px 6px no-repeat,
    var(--dot) 8px calc(2.5 * var(--space) - 2.5px) / 6px 6px no-repeat;
}

.repeat.closes { transform: scaleX(-1) }

.below { grid-row: 5; display: flex; flex-wrap: wrap; align-items: center; align-self: start; gap: 0 0.25rem; padding: 0.15rem 0.2rem }
.below i { margin-left: auto; text-align: right }
.bar-number { color: var(--muted-foreground); font-size: 0.7rem }
.bar-number.typed { padding: 0 0.35em; border-radius: 1em; background: var(--foreground); color: var(--paper); font-weight: 700 }
.passes { display: flex; flex-wrap: wrap; gap: 2px }
.passes span { width: 6px; height: 6px; border-radius: 50%; background: var(--pass) }
