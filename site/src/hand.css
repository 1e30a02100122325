/* This stands in for the canvas's focus ring. */
.keyboard { display: none; position: fixed; inset: 0; z-index: 1; pointer-events: none; }
canvas:focus-visible + .keyboard, canvas:focus + .aiming { display: block; }

.crosshair { position: absolute; width: 22px; height: 22px; border: 2px solid white; border-radius: 50%; background: radial-gradient(white 1.5px, black 2px 3px, transparent 3.5px); box-shadow: 0 0 0 2px black; translate: -50% -50%; }
.keyboard p { position: absolute; inset: auto 0 100px; width: fit-content; margin: 0 auto; padding: 3px 10px; border-radius: 8px; font-size: 13px; color: white; background: #060d0cdd; }

@media (min-width: 901px) {
  .keyboard p { bottom: 54px; }
}
