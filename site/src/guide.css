h2 { margin: 0 }
h3 { margin: 20px 0 4px }
p { margin: 0 0 8px; color: var(--muted-foreground) }
.example {
  overflow: hidden;
  border: 1px solid var(--border);
  border-radius: 8px;
  --code-type: var(--primary-text);
}
