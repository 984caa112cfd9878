/* The views that take the calendar's place. */

.sheet { flex: 1; min-height: 0; padding: 1.25rem 1.5rem; overflow: auto }
.sheet h2 { margin: 0; font: 600 1.3rem var(--font-heading) }
.sheet .note { max-width: 44rem; margin: 0.25rem 0 1rem; color: var(--muted-foreground) }

.chips { display: inline-flex; flex-wrap: wrap; align-items: center; gap: 0.25rem }

.chip {
  width: auto;
  height: auto;
  padding: 0.1rem 0.55rem;
  border: 1px solid var(--fill, var(--rule));
  border-radius: 1rem;
  background: var(--fill);
  color: var(--ink, inherit);
  font-size: 0.8rem;
  line-height: 1.4;
}

button.chip { background: var(--sheet) }
button.chip:hover { border-color: var(--primary-text); color: var(--primary-text) }
