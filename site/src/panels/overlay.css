.overlay { width: min(50rem, 100vw - 1.5rem); max-width: none; }
