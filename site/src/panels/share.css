strong { color: var(--egg); }
textarea { background: var(--deep); color: var(--faint); word-break: break-all; }
