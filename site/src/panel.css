.editor h2 { margin: 0; font-size: 1rem; }
.branch { display: grid; grid-template-columns: 1fr auto; align-items: center; }
.branch small { display: block; color: var(--muted-foreground); }
.branch output { font-size: 1.5rem; }
.turns { text-align: end; }
.turns:has(small) output { font-size: 1.25rem; line-height: 1; }
.branch :global(input) { grid-column: span 2; }

/* The turns are drawn as the teeth of a zipper. */
.teeth { display: flex; gap: 2px; height: 26px; }
.teeth span { flex: 1; height: 17px; border-radius: 2px 2px 5px 5px; background: var(--tint); }
.teeth .side { align-self: end; border-radius: 5px 5px 2px 2px; }

/* In a low window, the panel is made smaller so that it leaves its sign in sight. */
@media (max-height: 720px) {
  :global([role=dialog]):has(> .editor) { padding: 10px 14px; }
  .editor { --gap: 6px; }
}

@media (max-height: 540px) and (min-width: 560px) {
  :global([role=dialog]):has(> .editor) { --popover-width: 520px; }
  .editor { display: grid; grid-template-columns: 1fr 1fr; align-items: center; gap: 4px 18px; }
  .editor h2 { grid-column: span 2; }
}
