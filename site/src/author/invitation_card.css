.link-text { flex: 1 1 18rem; width: auto; color: var(--muted-foreground); text-overflow: ellipsis }
