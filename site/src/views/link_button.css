button { flex: none; color: var(--muted-foreground); }
.is-locked { background: var(--lock-wash); color: var(--lock); }
.is-cut { color: var(--cut); }
