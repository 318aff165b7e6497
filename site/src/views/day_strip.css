.strip {
  position: relative;
  display: grid;
  gap: 3px;
  margin-inline: 1rem;
  padding: 1.1rem 0 4px;
  overflow: hidden;
  border-bottom: 1px solid var(--input);
  print-color-adjust: exact;
}

.mealtime {
  position: absolute;
  inset-block: 0;
  overflow: hidden;
  border-radius: 4px 4px 0 0;
  background: var(--mealtime);
  color: var(--mealtime-text);
  font-size: 0.68rem;
  line-height: 1.1rem;
  text-align: center;
}

.lane { position: relative; height: 1.3rem }

.bar {
  position: absolute;
  inset-block: 0;
  container-type: inline-size;
  overflow: hidden;
  border-radius: 3px;
  background: var(--stay);
  font-size: 0.72rem;
  line-height: 1.3rem;
  white-space: nowrap;
}

.bar span { display: block; overflow: hidden; padding-inline: 0.4rem; text-overflow: ellipsis }

@container (width < 2.5rem) {
  .bar span { display: none }
}

.bar.travelling {
  background: repeating-linear-gradient(120deg, #1f4e6b 0 7px, #2b6083 7px 14px);
  color: white;
}

.bar.connection { outline: 1.5px dashed var(--primary-text); outline-offset: -1.5px; background: var(--card) }

.hours { display: flex; margin: 0 1rem 0.5rem; color: var(--muted-foreground); font-size: 0.65rem }
.hours span { flex: 1; padding-inline-start: 3px; border-inline-start: 1px solid var(--input) }

.clock-note, .connection-note { display: flex; gap: 0.4rem; margin: 0 1rem 0.5rem; font-size: 0.8rem }
.clock-note { color: var(--repeat) }
.connection-note { color: var(--primary-text) }
.clock-note :global(svg), .connection-note :global(svg) { flex: none; margin-top: 0.1rem }
