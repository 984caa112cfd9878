/* The views that take the calendar's place. */

.sheet { --background: var(--sheet); flex: 1; min-height: 0; padding: 1.25rem 1.5rem; overflow: auto }
.sheet h2 { margin: 0; font: 600 1.3rem var(--font-heading) }
.sheet .note { max-width: 44rem; margin: 0.25rem 0 1rem; color: var(--muted-foreground) }

.chips { display: inline-flex; flex-wrap: wrap; align-items: center; gap: 0.25rem }

.chip {
  display: inline-block;
  width: auto;
  height: auto;
  padding: 0.1rem 0.55rem;
  border: 1px solid var(--fill, var(--rule));
  border-radius: 1rem;
  background: var(--fill);
  color: var(--ink, inherit);
  font-size: 0.8rem;
  line-height: 1.4;
}

button.chip { background: var(--sheet) }
button.chip:hover { border-color: var(--primary-text); color: var(--primary-text) }

.hatch-list .paging { margin-top: 0.5rem }
.hatch-list td:first-child .chip { white-space: nowrap }
.mark { width: 7.25rem; height: 1.625rem; min-height: 0; padding-block: 0; border-color: var(--rule); color: var(--muted-foreground); font-size: 0.8rem }
.mark.marked { border-color: var(--primary-text); background-color: var(--selected); color: var(--primary-text); font-weight: 600 }

/* Beside the panel on a small laptop, the columns close up so that the marks stay in sight. */
@media (min-width: 40.01rem) and (max-width: 75rem) {
  .hatch-list :is(th, td) { min-width: 0; padding-inline: 0.3rem }
  .hatch-list td:nth-child(2) { white-space: normal }
}

.proposal {
  display: grid;
  gap: 0.9rem;
  margin: 0.75rem 0 1rem;
  padding: 1rem;
  border: 1px solid var(--rule);
  border-radius: 10px;
  outline: none;
  background: var(--paper);
}

.proposal :is(h3, p, ul, li) { margin: 0; overflow-wrap: anywhere }
.proposal h3 { margin-bottom: 0.4rem; font: 600 1rem var(--font-heading) }
.proposal label { display: flex; align-items: center; gap: 0.6rem }
.proposal select { width: 4.25rem }
.proposal .outcomes { display: grid; grid-template-columns: repeat(auto-fit, minmax(min(18rem, 100%), 1fr)); gap: 0.9rem 1.5rem }
.proposal ul { display: grid; gap: 0.3rem; padding: 0; list-style: none }
.proposal footer { display: flex; flex-wrap: wrap; align-items: center; justify-content: end; gap: 0.5rem }
.proposal footer p { flex: 1 1 18rem }
.left-over span { color: var(--muted-foreground) }

/* Long lists scroll, so that Accept and the marks stay within reach. */
@media screen {
  .proposal ul { max-height: 16rem; overflow: auto }
}

.diary > header { margin-bottom: 0.75rem }

.diary section {
  display: flex;
  flex-wrap: wrap;
  align-items: baseline;
  gap: 0.3rem 1rem;
  padding: 0.55rem 0;
  border-top: 1px solid var(--rule);
  break-inside: avoid;
}

.diary h3 { width: 10.5rem; margin: 0; font: 600 1rem var(--font-heading) }
.diary .is-today h3 { color: var(--primary-text) }
.diary ul { display: grid; flex: 1 1 20rem; gap: 0.3rem; margin: 0; padding: 0; list-style: none }
.diary li { margin: 0 }

.next-moves { font-size: 0.8125rem }
.next-moves b { display: inline-block; min-width: 3.25rem; white-space: pre }
