/* The panel beside the calendar. */

.panel {
  display: flex;
  flex-direction: column;
  gap: 1rem;
  min-height: 0;
  padding: 1rem;
  overflow: auto;
  border: 1px solid var(--rule);
  border-radius: 12px;
  outline: none;
  background: var(--sheet);
}

.panel :is(h2, h3, p, ul, ol, dl) { margin: 0 }
.panel :is(ul, ol) { display: grid; grid-template-columns: minmax(0, 1fr); gap: 0.3rem; padding: 0; list-style: none }
.panel li { margin: 0 }
.panel section { display: grid; grid-template-columns: minmax(0, 1fr); gap: 0.4rem }
.panel h2 { font: 600 1.3rem var(--font-heading); overflow-wrap: anywhere }
.panel h3 { font: 600 0.95rem var(--font-heading) }
.panel :is(small, hgroup p, .note) { color: var(--muted-foreground); font-size: 0.78rem; font-weight: 400 }

.panel > header { display: flex; align-items: center; gap: 0.7rem }
.panel > header hgroup { flex: 1 }
.panel > header > button { align-self: start }
.panel > header .shell-mark { font-size: 36px }

.day-picker {
  display: grid;
  grid-template-columns: auto 1fr auto;
  align-items: center;
  padding: 0.5rem 0.6rem;
  border-radius: 10px;
  background: var(--paper);
}

.day-picker output { display: grid; text-align: center; line-height: 1.3 }
.day-picker input { grid-column: 1 / -1; width: 100%; margin: 0 }

.destination {
  display: flex;
  align-items: baseline;
  justify-content: space-between;
  gap: 0.5rem;
  width: 100%;
  padding: 0.35rem 0.6rem;
  border: 1px solid var(--fill);
  border-left-width: 6px;
  border-radius: 7px;
}

.destination:hover, .destination[aria-pressed="true"] { background: color-mix(in srgb, var(--fill) 40%, var(--sheet)) }
.destination[aria-pressed="true"] b::after { content: " ✓" / "" }
.destination b { font-weight: 600; overflow-wrap: anywhere }
.destination small { flex: none }
.swaps .destination { flex-direction: column; gap: 0; text-align: start; overflow-wrap: anywhere }
.unsuitable .destination { --fill: var(--rule) }

.panel details { margin: 0; padding: 0; border: 0 }
.panel summary { padding: 0.15rem 0; color: var(--muted-foreground); font-size: 0.78rem; font-weight: 400 }

.spells li {
  display: grid;
  grid-template-columns: 1fr 7.75rem;
  align-items: center;
  padding-left: 0.5rem;
  border-left: 6px solid var(--fill);
  font-size: 0.8125rem;
}

.spells select { min-width: 0; height: 1.75rem; min-height: 0; padding-block: 0; font-size: inherit }

.totals { display: grid; grid-template-columns: repeat(4, 1fr); padding: 0.6rem 0; border-radius: 10px; background: var(--paper) }
.totals div { display: flex; flex-direction: column-reverse; align-items: center }
.totals dt { color: var(--muted-foreground); font-size: 0.75rem }
.totals dd { margin: 0; font: 600 1.6rem/1.15 var(--font-heading) }

.problems li {
  display: grid;
  gap: 0.15rem;
  padding: 0.5rem 0.65rem;
  border-left: 4px solid var(--alarm);
  border-radius: 7px;
  background: color-mix(in srgb, var(--alarm) 8%, var(--sheet));
  font-size: 0.8125rem;
  overflow-wrap: anywhere;
}

.problems b { color: var(--alarm) }

.all-clear { display: flex; gap: 0.5rem; color: var(--success); font-size: 0.8125rem }
.all-clear svg { flex: none; margin-top: 0.15rem }

.welcome { font-size: 0.85rem; line-height: 1.5 }
.panel .keys { margin-top: auto; font-size: 0.8125rem }
