.app { display: flex; flex-direction: column; height: 100dvh }
main { flex: 1; min-height: 0 }

header { display: flex; align-items: center; gap: 6px; min-height: 52px; padding: 0 12px 0 16px; border-bottom: 1px solid var(--border); background: var(--card) }
h1 { display: flex; align-items: center; gap: 8px; margin: 0; font-size: 19px; color: var(--primary-text) }
.actions { position: relative; display: flex; gap: 4px; margin-left: auto }
.tagline { margin: 0 0 0 8px; color: var(--muted-foreground) }

.sketches { display: flex; flex-direction: column; height: 100%; min-width: 0 }
.screen-bar { display: flex; align-items: center; gap: 6px; padding: 0 10px; border-bottom: 1px solid var(--border); background: var(--card) }
.screen-tabs { flex: 1; min-width: 0; margin: 0; border: 0; box-shadow: none }
.screen-panel { flex: 1; min-height: 0; margin: 0; padding: 0 }
