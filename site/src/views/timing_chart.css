.chart { min-width: 0; margin: 0 }
figcaption { color: var(--foreground); font-size: 0.9rem; font-weight: 600 }
figcaption span { font-weight: 400 }

.plot {
  position: relative;
  height: 6.5rem;
  margin-top: 1.7rem;
  border-bottom: 1px solid var(--input);
  print-color-adjust: exact;
}

.tread {
  position: absolute;
  bottom: 0;
  container-type: inline-size;
  border-top: 2px solid var(--primary-text);
  background: var(--stay);
}

.tread.gain { border-color: var(--gain); background: var(--gain-tint); color: var(--gain) }
.tread.loss { border-color: var(--loss); background: var(--loss-tint); color: var(--loss) }

.tread span {
  position: absolute;
  bottom: calc(100% + 2px);
  left: 50%;
  translate: -50%;
  font-size: 0.72rem;
  font-weight: 600;
  white-space: nowrap;
}

@container (width < 1.4rem) {
  .tread span { display: none }
}

.gap {
  position: absolute;
  inset-block: 20% 0;
  container-type: inline-size;
  display: grid;
  place-items: center;
  background: repeating-linear-gradient(135deg, var(--muted) 0 2px, transparent 2px 7px);
  color: var(--muted-foreground);
  text-align: center;
}

.gap small { padding-inline: 0.5rem; font-size: 0.72rem }

@container (width < 5rem) {
  .gap small { display: none }
}

/* The slider is unseen, and the marker is drawn for it. It overhangs by half of its thumb, so that
   the thumb's middle travels the width of the plot. */
input {
  position: absolute;
  inset: -1.5rem -12px 0;
  width: calc(100% + 24px);
  max-width: none;
  height: calc(100% + 1.5rem);
  margin: 0;
  padding: 0;
  border: 0;
  appearance: none;
  opacity: 0;
  cursor: ew-resize;
  touch-action: pan-y;
}

input::-webkit-slider-thumb { width: 24px; height: 8rem; border: 0; appearance: none }
input::-moz-range-thumb { width: 24px; height: 8rem; border: 0 }

.marker { position: absolute; inset-block: -0.3rem 0; width: 2px; translate: -50%; background: var(--foreground); pointer-events: none }

.marker b {
  position: absolute;
  bottom: 100%;
  left: 50%;
  translate: -50%;
  padding: 0 0.45rem;
  border-radius: 1rem;
  background: var(--foreground);
  color: var(--card);
  font-size: 0.75rem;
  font-variant-numeric: tabular-nums;
}

input:focus-visible + .marker b { outline: 2px solid var(--ring); outline-offset: 2px }

.axis { position: relative; height: 1.1rem; color: var(--muted-foreground); font-size: 0.65rem }
.axis span { position: absolute; padding-inline-start: 3px; border-inline-start: 1px solid var(--input) }

.edges { display: grid; grid-template-columns: 1fr 1fr; gap: 0.5rem; margin-top: 0.4rem }

.edge {
  display: flex;
  align-items: center;
  justify-content: space-between;
  gap: 0.25rem;
  min-height: 2.9rem;
  padding: 0.25rem 0.55rem;
  border: 1px solid var(--border);
  border-radius: var(--radius);
  font-size: 0.8rem;
  line-height: 1.25;
  text-align: start;
  white-space: normal;
}

.edge b { font-weight: 600 }
.edge small { display: block; color: var(--muted-foreground); font-size: 0.75rem }
.edge[aria-disabled="true"] { border-style: dashed; opacity: 1 }
.edge:not([aria-disabled="true"]):hover { border-color: var(--primary); background: var(--muted) }
