.encore { color: var(--muted-foreground); font-size: 12px; }
.encore strong { margin-right: 2px; color: var(--primary-text); }
