/* If the browser took a finger for scrolling, it would end the drag and still move the knob. */
input { accent-color: var(--tint); touch-action: none; }
