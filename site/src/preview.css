.preview { display: flex; flex-direction: column; height: 100%; background: var(--desk) }
.cut-short { flex: none; margin: 0; padding: 6px 24px; border-radius: 0; font-size: 13px }

.toolbar {
  display: flex;
  flex-wrap: wrap;
  align-items: center;
  gap: 8px 12px;
  padding: 12px 24px 8px;
}
.segmented { outline: 1px solid var(--border) }
.width {
  display: flex;
  align-items: center;
  gap: 6px;
  font-size: 13px;
  font-weight: normal;
  color: var(--muted-foreground);
}
.width input { width: 5.6em; min-height: 30px; padding-block: 0; color: var(--foreground) }
.measure[aria-pressed="true"] { background: #7a2fe8; color: white }

@media (width < 480px) {
  .toolbar { gap: 6px; padding: 8px 10px 0 }
  .toolbar button { padding-inline: 7px }

  /* Four digits have to fit beside the browser's arrows, which take room even while hidden. */
  .width input { width: 4.8em; padding-inline: 7px 2px }
}

/* The gutter is kept, or a scroll bar that came and went would keep changing the zoom. */
#stage {
  flex: 1;
  display: flex;
  align-items: flex-start;
  min-height: 0;
  padding: 4px 0 32px 24px;
  overflow: auto;
  scrollbar-gutter: stable;
}

.phone-slot { flex: none; margin-left: -12px; padding: 0 36px 0 12px; overflow-x: clip }
.caption {
  height: 36px;
  margin: 0;
  font-size: 12px;
  line-height: 36px;
  color: var(--muted-foreground);
}
.main-slot { flex: 1 0 auto }
.resizable { display: flex }

.frame {
  flex: none;
  width: max-content;
  min-height: 667px;
  zoom: var(--zoom);
  border-radius: 10px;
  outline: 0;
  background: white;
  box-shadow: var(--paper-shadow);
}

.handle {
  position: relative;
  flex: none;
  width: 28px;
  outline: 0;
  cursor: ew-resize;
  color: var(--primary-text);
}
.handle::before {
  content: "";
  position: sticky;
  display: block;
  top: 100px;
  width: 7px;
  height: 64px;
  margin: 64px 0 0 7px;
  border-radius: 4px;
  background: currentColor;
}
.handle::after {
  content: "drag · " attr(data-width);
  position: sticky;
  display: block;
  top: 172px;
  margin: 8px 0 0 3px;
  font-size: 12px;
  font-weight: 600;
  line-height: 16px;
  white-space: nowrap;
  writing-mode: vertical-rl;
}
.handle:is(:hover, :focus-visible, :active)::before {
  box-shadow: 0 0 0 4px color-mix(in srgb, currentColor 30%, transparent);
}

.ruler {
  position: relative;
  height: 30px;
  margin-bottom: 6px;
  overflow: hidden;
  font-size: 10px;
  line-height: 12px;
  color: var(--muted-foreground);
  background: linear-gradient(to right, var(--input) 1px, transparent 0) 0 100% / calc(var(--step) * var(--zoom) / 5) 4px repeat-x;
}
.tick {
  position: absolute;
  left: calc(var(--at) * var(--zoom));
  bottom: 0;
  padding: 0 0 4px 3px;
  border-left: 1px solid var(--input);
}
.danger-zone {
  position: absolute;
  inset: 0 auto 0 calc(var(--from) * var(--zoom));
  width: calc((var(--at) - var(--from)) * var(--zoom));
  border-right: 2px solid var(--alarm);
  background: linear-gradient(transparent 13px, #e5353f2e 0);
}
.danger-zone.has-bottom { box-shadow: inset 1px 0 var(--alarm) }
.danger-zone.endless { right: 0; width: auto }
.danger-zone.endless.has-bottom { border-right: 0 }
.danger-zone b {
  position: absolute;
  left: 100%;
  padding-left: 6px;
  font-size: 11px;
  white-space: nowrap;
  color: var(--alarm);
}
.endless b { left: 0 }
.danger-zone b::before { content: "overflows at " }
