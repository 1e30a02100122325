footer { position: fixed; inset: auto 0 0; display: flex; flex-wrap: wrap; justify-content: center; gap: 6px 14px; padding: 10px; pointer-events: none; }
footer > * { pointer-events: auto; }
.segmented { background: #0b1413e0; }
.segmented [aria-pressed=true] { color: var(--primary-foreground); background: var(--primary); }
