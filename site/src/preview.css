#stage { height: 100%; overflow: auto; padding: 24px; background: var(--muted) }
.frames { display: flex; align-items: flex-start; gap: 48px; zoom: 0.65 }
.frame { flex: none; background: white }
