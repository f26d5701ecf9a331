header {
  display: flex;
  align-items: center;
  gap: 6px;
  min-height: 52px;
  padding: 0 12px 0 16px;
  border-bottom: 1px solid var(--border);
  background: var(--card);
}
h1 {
  display: flex;
  align-items: center;
  gap: 8px;
  margin: 0;
  font-size: 19px;
  color: var(--primary-text);
}
.actions { position: relative; display: flex; gap: 4px; margin-left: auto }
header > p { margin: 0 0 0 8px; color: var(--muted-foreground) }

/* With a touch screen's larger buttons, the whole bar only just fits in 375 px. */
@media (width < 375px) {
  header { padding-inline: 8px }
  .logo { display: none }
  .actions { gap: 0 }
}
