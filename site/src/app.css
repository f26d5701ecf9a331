.app { display: flex; flex-direction: column; height: 100dvh }
main { flex: 1; min-height: 0 }

.sketches { display: flex; flex-direction: column; height: 100%; min-width: 0 }
.screen-bar {
  display: flex;
  align-items: center;
  gap: 6px;
  padding: 0 10px;
  border-bottom: 1px solid var(--border);
  background: var(--card);
}
.screen-tabs { flex: 1; min-width: 0; margin: 0; border: 0; box-shadow: none }
.screen-panel { flex: 1; min-height: 0; margin: 0; padding: 0 }
