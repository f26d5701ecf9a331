#verdict {
  flex: none;
  max-height: 30%;
  overflow: auto;
  padding: 6px 16px;
  border-top: 1px solid var(--border);
  background: var(--card);
  font-size: 13px;
}
.summary {
  display: flex;
  flex-wrap: wrap;
  align-items: center;
  gap: 2px 12px;
  min-height: 28px;
  padding: 0 8px;
}
.range { display: flex; align-items: center; gap: 12px }
.range button { flex: none }
strong { display: flex; align-items: center; gap: 8px; font-variant-numeric: tabular-nums }
.failing { color: var(--alarm) }
p { margin: 0; color: var(--muted-foreground) }
ul { margin: 0; padding: 0 }
.hint { padding: 2px 8px }
#sums {
  --alarm: light-dark(#7a2fe8, #c5a3ff);
  --alarm-wash: var(--muted);
  font-variant-numeric: tabular-nums;
}
