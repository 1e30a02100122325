/* The header has to keep within the heights that lens.stet leaves for it. */
header { position: fixed; inset: 0 0 auto; display: grid; grid-template-columns: 1fr minmax(0, 440px) 130px; align-items: start; gap: 4px 28px; padding: 10px 18px 8px; color: white; background: linear-gradient(#040a09e8 25%, #040a09a0 85%, transparent); pointer-events: none; }
h1 { margin: 0; font: italic 600 22px/1.2 Georgia, serif; color: #fff3dc; }
p { margin: 2px 0 0; font-size: 13px; line-height: 1.3; color: #d5e0db; }

.clock { display: grid; justify-items: end; font-variant-numeric: tabular-nums; white-space: nowrap; }
.clock time { font-size: 22px; font-weight: 600; line-height: 1.2; }
.clock small { font-size: 13px; color: #d5e0db; }

figure { display: grid; grid-template-columns: 56px 1fr; align-items: end; column-gap: 4px; margin: 0; }
figcaption { grid-column: span 2; display: flex; justify-content: space-between; margin: 0; font-size: 12px; line-height: 16px; color: #d5e0db; white-space: nowrap; }
figcaption > div + div { text-align: end; }
figcaption b { font-variant-numeric: tabular-nums; color: white; }
.key { font-size: 10px; line-height: 11px; color: #d5e0db; text-shadow: 0 0 3px black; }
.scale { position: relative; display: flex; margin-top: 15px; }
.step { flex: 1; min-width: 0; height: 13px; font-size: 10px; font-weight: 700; line-height: 13px; text-indent: 2px; color: white; text-shadow: 0 0 2px black; }
.step:not(:empty) { z-index: 1; }
.dot { position: absolute; top: -12px; width: 10px; height: 10px; border: 1px solid #040a09; border-radius: 50%; background: var(--tint); translate: -50% 0; }
.mark { position: absolute; top: 15px; width: 2px; height: 6px; background: #fffc; translate: -50% 0; }

@media (max-width: 1100px) {
  header { column-gap: 16px; }
  p { font-size: 11px; }
}

@media (max-width: 900px) {
  header { grid-template-columns: minmax(190px, 1fr) minmax(0, 410px) 100px; gap: 0 10px; padding: 6px 10px 8px; }
  h1, .clock time { font-size: 17px; }
  .clock small, figcaption { font-size: 11px; line-height: 14px; }
  p { margin: 1px 0 0; line-height: 14px; }
}

@media (max-width: 660px) {
  header { grid-template-columns: 1fr auto; }
  figure { grid-row: 2; grid-column: span 2; }
}

@media (max-width: 360px) {
  figcaption { font-size: 10px; }
}
