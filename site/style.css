@import "stet/look";

@palette { color: #f5c542; gray: cool }

:root { --font-size: 14px; --radius: 8px; }
html, body { margin: 0; height: 100%; overflow: hidden; background: #060d0c; }
canvas { position: fixed; inset: 0; width: 100%; height: 100%; max-width: none; touch-action: none; cursor: crosshair; outline: none; }

/* A number in its track's color, which a Tinted gives it. */
.figure { color: color-mix(in srgb, var(--tint) 78%, white); font-weight: 700; font-variant-numeric: tabular-nums; }

.zoom { position: fixed; right: 0; bottom: 0; }
.no-gpu { position: fixed; inset: 45% 0 auto; text-align: center; font-size: 1.4rem; }
.toasts { --toasts-inset: auto 1rem 5rem auto; }

/* A narrow window's toolbar reaches the corner, so the zoom's buttons stand halfway up the side. */
@media (max-width: 900px) {
  .zoom { bottom: calc(50% - 60px); }
  .zoom > * { flex-direction: column; }
}

/* A phone's toolbar has two rows, which a toast has to clear. */
@media (max-width: 540px) {
  .toasts { --toasts-inset: auto 1rem 7.25rem auto; }
}
