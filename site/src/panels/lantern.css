.lantern { gap: 0.35rem; }
p { color: var(--faint); font-size: 0.9rem; }
.lit { color: #ffe066; }
