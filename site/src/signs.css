.signs { position: fixed; inset: 0; overflow: clip; pointer-events: none; }
.pin { position: absolute; translate: -50% -50%; white-space: nowrap; }
.figure { color: color-mix(in srgb, var(--tint) 78%, white); font-weight: 700; font-variant-numeric: tabular-nums; }

.tip { display: grid; justify-items: center; padding: 3px 8px; border-radius: 8px; line-height: 1.1; color: white; background: #060d0cb8; }
.tip .figure { font-size: 15px; }
.tip small { font-size: 10px; color: #c6d2cd; }

.gate { position: absolute; display: grid; place-content: center; justify-items: center; box-sizing: border-box; border: 1px solid #5fe39a; border-radius: 4px; font-size: 12px; line-height: 1.15; font-variant-numeric: tabular-nums; white-space: nowrap; color: white; background: #07301fe6; }
.gate small { font-size: 11px; color: #d5e8dd; }
.gate.shut { border-color: #ff6b5e; background: #3a0f0ce6; }
.gate.shut small { color: #ffc9c2; }

.ratio { display: block; min-height: 0; padding: 2px 8px; border: 1px solid #fff9; border-radius: 99px; font-size: 12px; font-weight: 700; color: white; background: #0b1413; cursor: pointer; pointer-events: auto; touch-action: none; transition: scale 0.1s, opacity 0.5s; }
.ratio.marshaled { border-color: #e6ff2a; }
.ratio.idle { opacity: 0.75; }
.ratio:hover, .ratio[aria-expanded=true] { scale: 1.2; opacity: 1; }
.pin :global(.floating-panel) { white-space: normal; pointer-events: auto; }

/* A panel that's taller than the room beside its sign moves in over the gap, and isn't cut short. */
.pin :global(.floating-panel) { max-height: none !important; }
.pin :global(.floating-panel[data-side=bottom]) { translate: 0 min(0px, var(--available-height) - 100%); }
.pin :global([role=dialog]) { max-height: calc(100dvh - 10px); }

.editor h2 { margin: 0; font-size: 1rem; }
.branch { display: grid; grid-template-columns: 1fr auto; align-items: center; }
.branch small { display: block; color: var(--muted-foreground); }
.branch output { font-size: 1.5rem; }
.turns { text-align: end; }
.turns:has(small) output { font-size: 1.25rem; line-height: 1; }
.branch :global(input) { grid-column: span 2; }

/* The turns are drawn as the teeth of a zipper. */
.teeth { display: flex; gap: 2px; height: 26px; }
.teeth span { flex: 1; height: 17px; border-radius: 2px 2px 5px 5px; background: var(--tint); }
.teeth .side { align-self: end; border-radius: 5px 5px 2px 2px; }

.small-signs .tip { padding: 2px 5px; }
.small-signs .tip .figure { font-size: 12px; }
.small-signs .tip small { font-size: 9px; }
.small-signs .spare { display: none; }
.small-signs .gate { font-size: 10px; line-height: 1.1; }
.small-signs .gate small { font-size: 9px; }
.small-signs .ratio { padding: 1px 5px; font-size: 11px; }

/* In a low window, the panel is made smaller so that it leaves its sign in sight. */
@media (max-height: 720px) {
  .pin :global([role=dialog]) { padding: 10px 14px; }
  .editor { --gap: 6px; }
}

@media (max-height: 540px) and (min-width: 560px) {
  .pin :global([role=dialog]) { --popover-width: 520px; }
  .editor { display: grid; grid-template-columns: 1fr 1fr; align-items: center; gap: 4px 18px; }
  .editor h2 { grid-column: span 2; }
}
