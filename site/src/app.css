.app { display: flex; flex-direction: column; height: 100dvh }
main { flex: 1; min-height: 0 }

header { display: flex; align-items: center; gap: 6px; min-height: 52px; padding: 0 12px 0 16px; border-bottom: 1px solid var(--border); background: var(--card) }
h1 { display: flex; align-items: center; gap: 8px; margin: 0; font-size: 19px; color: var(--primary-text) }
.tagline { margin: 0 0 0 8px; color: var(--muted-foreground) }
