.ribbon { position: relative; height: 1.3rem }

.interval {
  position: absolute;
  top: 0;
  bottom: 1px;
  display: block;
  min-width: 0;
  min-height: 0;
  padding: 0;
  border-radius: 0;
  cursor: zoom-in;
  container-type: inline-size;
  background: color-mix(in srgb, var(--tint) 24%, var(--plate));
  box-shadow: inset -1px 0 var(--plate);
  font-size: 0.7rem;
  line-height: 1.25rem;
  text-align: center;
}

.periods .interval {
  background: color-mix(in srgb, var(--tint) 48%, var(--plate));
  font-size: 0.76rem;
  font-weight: 600;
}

.interval:hover { filter: brightness(0.95) }

.interval span {
  display: block;
  overflow: hidden;
  padding-inline: 2px;
  text-overflow: ellipsis;
  white-space: nowrap;
}

@container (width < 26px) {
  .interval span { visibility: hidden }
}

.ticks { position: relative; height: 1.45rem }

.tick {
  position: absolute;
  bottom: 0;
  translate: -50%;
  padding-bottom: 5px;
  background: linear-gradient(var(--line), var(--line)) bottom / 1px 4px no-repeat;
  color: var(--muted-foreground);
  font-size: 0.72rem;
  line-height: 1.2;
  font-variant-numeric: tabular-nums;
}

.bands { position: absolute; inset: 0 var(--gap-width) 0 var(--name-width) }

.bands span {
  position: absolute;
  inset-block: 0;
  background: color-mix(in srgb, var(--tint) 3%, transparent);
}

.bands span:nth-child(odd) { background: color-mix(in srgb, var(--tint) 10%, transparent) }
