/* The forms, each of which is in a dialog. */

dialog.entry { width: 31rem; background: var(--sheet) }
.entry h2 { margin: 0 0 1rem; font: 600 1.3rem var(--font-heading); overflow-wrap: anywhere }
.entry form { display: grid; grid-template-columns: repeat(2, minmax(0, 1fr)); grid-auto-flow: dense; align-items: end; gap: 0.8rem 1rem }
.entry form > :is(.whole, p, footer, .field-error) { grid-column: 1 / -1; margin: 0 }
.entry input, .entry select { min-width: 0 }
.entry .note { color: var(--muted-foreground); font-size: 0.8rem }
.entry footer { display: flex; justify-content: end; gap: 0.5rem }
.entry .delete { margin-right: auto }
