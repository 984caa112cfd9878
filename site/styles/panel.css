/* The panel beside the calendar. */

.panel {
  display: flex;
  flex-direction: column;
  gap: 1rem;
  min-height: 0;
  padding: 1rem;
  overflow: auto;
  border: 1px solid var(--rule);
  border-radius: 12px;
  outline: none;
  background: var(--sheet);
}

.panel :is(h2, h3, p, ul, ol, dl) { margin: 0 }
.panel :is(ul, ol) { display: grid; grid-template-columns: minmax(0, 1fr); gap: 0.3rem; padding: 0; list-style: none }
.panel li { margin: 0 }
.panel section { display: grid; grid-template-columns: minmax(0, 1fr); gap: 0.4rem }
.panel h2 { font-size: 1.25rem; overflow-wrap: anywhere }
.panel h3 { font: 600 0.95rem var(--font-heading) }
.panel :is(small, hgroup p, .note) { color: var(--muted-foreground); font-size: 0.78rem; font-weight: 400 }

.panel > header { display: flex; align-items: center; gap: 0.7rem }
.panel > header hgroup { flex: 1 }
.panel > header > button { align-self: start }
.panel > header .shell-mark { font-size: 36px }

.day-picker {
  display: grid;
  grid-template-columns: auto 1fr auto;
  align-items: center;
  padding: 0.5rem 0.6rem;
  border-radius: 10px;
  background: var(--paper);
}

.day-picker output { display: grid; text-align: center; line-height: 1.3 }
.day-picker input { grid-column: 1 / -1; width: 100%; margin: 0 }
