/* A sign has to keep within the size that sign_places.stet gives it. */
.signs { position: fixed; inset: 0; overflow: clip; pointer-events: none; }
.pin { position: absolute; translate: -50% -50%; white-space: nowrap; }

.tip { display: grid; justify-items: center; padding: 3px 8px; border-radius: 8px; line-height: 1.1; color: white; background: #060d0cb8; }
.tip .figure { font-size: 15px; }
.tip small { font-size: 10px; color: #c6d2cd; }

.gate { position: absolute; display: grid; place-content: center; justify-items: center; box-sizing: border-box; border: 1px solid #5fe39a; border-radius: 4px; font-size: 12px; line-height: 1.15; font-variant-numeric: tabular-nums; white-space: nowrap; color: white; background: #07301fe6; }
.gate small { font-size: 11px; color: #d5e8dd; }
.gate.shut { border-color: #ff6b5e; background: #3a0f0ce6; }
.gate.shut small { color: #ffc9c2; }

.ratio { display: block; min-height: 0; padding: 2px 8px; border: 1px solid #fff9; border-radius: 99px; font-size: 12px; font-weight: 700; color: white; background: #0b1413; cursor: pointer; pointer-events: auto; touch-action: none; transition: scale 0.1s, opacity 0.5s; }
.ratio.marshaled { border-color: #e6ff2a; }
.ratio.idle { opacity: 0.75; }
.ratio:hover, .ratio[aria-expanded=true] { scale: 1.2; opacity: 1; }
.pin :global(.floating-panel) { white-space: normal; pointer-events: auto; }

/* A panel that's taller than the room beside its sign moves in over the gap, and isn't cut short. */
.pin :global(.floating-panel) { max-height: none !important; }
.pin :global(.floating-panel[data-side=bottom]) { translate: 0 min(0px, var(--available-height) - 100%); }
.pin :global([role=dialog]) { max-height: calc(100dvh - 10px); }

.small-signs .tip { padding: 2px 5px; }
.small-signs .tip .figure { font-size: 12px; }
.small-signs .tip small { font-size: 9px; }
.small-signs .spare { display: none; }
.small-signs .gate { font-size: 10px; line-height: 1.1; }
.small-signs .gate small { font-size: 9px; }
.small-signs .ratio { padding: 1px 5px; font-size: 11px; }
