.remark { margin: -0.375rem 0 0.5rem; color: var(--muted-foreground); font-size: 0.8125rem }

.slider {
  --height: 2.125rem;
  --half-step: calc(100% / 202);
  --grip: 1.5rem;
  position: relative;
  padding-bottom: 1.375rem;
}

/* The hatching shows wherever the locks keep a slider from going. */
.track {
  display: flex;
  height: var(--height);
  overflow: hidden;
  border-radius: 0.5rem;
  background: repeating-linear-gradient(135deg, var(--muted) 0 5px, var(--accent) 5px 7px);
  print-color-adjust: exact;
  forced-color-adjust: none;
}

.band {
  display: grid;
  flex: none;
  container-type: inline-size;
  background: var(--accent);
}

.stripe {
  display: flex;
  align-items: center;
  min-width: 0;
  background: var(--option);
  box-shadow: inset 1px 0 var(--card);
}

.band:first-child .stripe { box-shadow: none }
.held .stripe { opacity: 0.6 }

.stripe span {
  overflow: hidden;
  padding-inline: 0.5rem 0.125rem;
  color: var(--on-option);
  font-size: 0.75rem;
  font-weight: 600;
  text-overflow: ellipsis;
  white-space: nowrap;
}

@container (width < 2rem) {
  .stripe span { display: none }
}

/* The class on the Handle brings these rules to its input. It overhangs by half a grip, so that the
   grip's center is over the position that it stands for. */
input {
  position: absolute;
  top: 0;
  left: calc(var(--half-step) - var(--grip) / 2);
  width: calc(100% - 2 * var(--half-step) + var(--grip));
  max-width: none;
  height: var(--height);
  margin: 0;
  padding: 0;
  appearance: none;
  opacity: 0;
  cursor: ew-resize;
  touch-action: pan-y;
}

input:disabled { cursor: not-allowed }
input::-webkit-slider-thumb { width: var(--grip); height: var(--height); border: 0; appearance: none }
input::-moz-range-thumb { width: var(--grip); height: var(--height); border: 0 }

.needle {
  position: absolute;
  top: -6px;
  width: 11px;
  height: calc(var(--height) + 12px);
  margin-left: var(--half-step);
  border: 2px solid var(--card);
  border-radius: 6px;
  background: var(--foreground);
  box-shadow: 0 1px 4px #0005;
  translate: -50%;
  transition: scale 0.12s;
  pointer-events: none;
  print-color-adjust: exact;
}

input:enabled:hover + .needle { scale: 1.12 }
input:focus-visible + .needle { outline: 2px solid var(--ring) }
.held .needle { background: var(--input); box-shadow: none }

.tip-mark {
  position: absolute;
  top: var(--height);
  padding: 0.375rem 0.25rem 0;
  border: solid currentColor;
  border-width: 0 0 0 1px;
  color: var(--muted-foreground);
  font-size: 0.75rem;
  font-variant-numeric: tabular-nums;
  line-height: 1;
}

.tip-mark.below { border-width: 0 1px 0 0; translate: calc(1px - 100%) }
.tip-mark.smallest { color: var(--foreground); font-weight: 700 }
