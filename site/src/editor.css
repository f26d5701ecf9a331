.editor { display: flex; flex-direction: column; height: 100%; background: var(--card) }
.sheet { position: relative; flex: 1; min-height: 0; overflow: auto }

#problems {
  flex: none;
  max-height: 38%;
  overflow: auto;
  padding: 8px;
  border-top: 1px solid var(--border);
}
h2 {
  display: flex;
  align-items: center;
  gap: 8px;
  margin: 0;
  padding: 4px 8px;
  font-size: 13px;
  color: var(--muted-foreground);
}
h2.failing { color: var(--alarm) }
ul { margin: 0; padding: 0 }
li { list-style: none; margin: 0 }

.note {
  display: flex;
  align-items: baseline;
  justify-content: start;
  gap: 8px;
  width: 100%;
  padding: 4px 8px;
  border-radius: 6px;
  font-size: 13px;
  text-align: start;
  overflow-wrap: anywhere;
}
.note:hover { background: var(--alarm-wash) }
.note b { flex: none; min-width: 3.8em; color: var(--alarm) }

/* The code field fills the pane, with no frame of its own. */
.sheet { container-type: size; --code-min-height: 100cqh; --code-type: var(--primary-text) }
.sheet :global(.viewer-frame) { border: 0; border-radius: 0; outline: 0; box-shadow: none }

/* A line has to look as far in as outline.stet reads it to be. */
.sheet :global(.viewer-frame *) { tab-size: 2 }

/* This lies over a line of the code field, so it has the field's padding and line height. */
.band {
  position: absolute;
  z-index: 3;
  inset: calc(8px + (var(--line) - 1) * 20px) 0 auto;
  height: 20px;
  scroll-margin-block: 80px;
  background: #f5b8001f;
  pointer-events: none;
}
.blamed { border-left: 3px solid var(--alarm); background: #e5353f2e }
.sheet :global(.is-marked) {
  background: none;
  text-decoration: underline wavy var(--alarm);
  text-underline-offset: 3px;
}
