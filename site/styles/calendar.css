/* The calendar sets --first and --days, and each stretch in it sets --from and --length. */

/* The padding stops whatever is scrolled to from ending up under the dates or the names. */
.calendar-frame {
  --names: 10.5rem;
  flex: 1;
  min-height: 0;
  overflow: auto;
  isolation: isolate;
  scroll-padding: 2.75rem 0 0 var(--names);
}

.calendar {
  position: relative;
  min-width: calc(var(--names) + var(--days) * 7px);
  font-size: 0.8125rem;
  user-select: none;
}

.stretch {
  position: absolute;
  left: calc((var(--from) - var(--first)) / var(--days) * 100%);
  width: calc(var(--length) / var(--days) * 100%);
  white-space: nowrap;
}

/* Lanes */

.lanes { border-bottom: 1px solid var(--rule) }
.lane { display: grid; grid-template-columns: var(--names) 1fr; min-height: 1.4375rem }
header.lane { min-height: 1.75rem }

.lane-name {
  position: sticky;
  left: 0;
  z-index: 3;
  display: flex;
  align-items: center;
  gap: 0.5rem;
  min-width: 0;
  padding: 0 0.5rem 0 0.875rem;
  border-right: 1px solid var(--rule);
  background: var(--sheet);
  white-space: nowrap;
}

.lane-name .plain { display: flex; flex: 1; align-items: baseline; justify-content: start; gap: 0.5rem; min-width: 0; white-space: nowrap }
.lane-name .plain:hover b { text-decoration: underline }
.lane-name .add { flex: none; align-items: center; justify-content: center; width: 1.375rem; height: 1.375rem; margin-left: auto; border: 1px solid var(--rule); border-radius: 50%; color: var(--primary-text) }
.lane-name .add:hover { background: var(--selected) }
.lane-name h3 { min-width: 0; margin: 0; font: 600 0.95rem var(--font-heading) }
.lane-name h3 .plain { max-width: 100%; font: inherit }
.lane-name b { overflow: hidden; font-weight: 600; text-overflow: ellipsis }
.lane-name small { color: var(--muted-foreground); font-size: 0.75rem }

.hint { align-self: center; margin: 0 0.75rem; color: var(--muted-foreground); font-style: italic }
.finished { position: sticky; left: calc(var(--names) + 0.75rem); justify-self: start }
.track { position: relative; overflow-x: clip }

.lanes {
  background: linear-gradient(to right, var(--week-rule) 1px, transparent 0) var(--names) 0 /
    calc((100% - var(--names)) * 7 / var(--days)) 100%;
}

/* The dates along the top, and the lines that come down from them */

.axis {
  position: sticky;
  top: 0;
  z-index: 5;
  height: 2.75rem;
  border-bottom: 1px solid var(--rule);
  background: var(--sheet);
}

.month {
  overflow: hidden;
  border-left: 1px solid var(--rule);
  font: 600 0.85rem/1.6rem var(--font-heading);
  text-indent: 0.35rem;
}

.tick { bottom: 0; color: var(--muted-foreground); font-size: 0.7rem }
.flag { bottom: 1px; display: flex; justify-content: center }
.flag span { padding: 0 0.45rem; border-radius: 1rem; background: var(--line); color: var(--sheet); font-size: 0.7rem; font-weight: 600 }

.guides { position: absolute; z-index: 1; inset: 0 0 0 var(--names); overflow: clip; pointer-events: none }
.guide { inset-block: 0; background: linear-gradient(var(--line) 0 0) center / 1.5px 100% no-repeat }
.today { --line: light-dark(#6b5b3e, #c9b995) }
#today { scroll-margin-right: 40vw }
.chosen { --line: var(--primary-text) }
.pointed { --line: var(--foreground) }
.guide:is(.today, .pointed) { opacity: 0.4 }

.band {
  inset-block: 0;
  border-inline: 1px dashed color-mix(in srgb, var(--primary-text) 60%, transparent);
  background: color-mix(in srgb, var(--primary-text) 9%, transparent);
}

/* Eggs */

.no-pairs {
  position: sticky;
  left: 0;
  z-index: 2;
  display: grid;
  justify-items: center;
  gap: 0.75rem;
  max-width: calc(100vw - 1rem);
  padding: 3rem 1rem;
  background: var(--sheet);
  font-size: 0.9rem;
  text-align: center;
}

.no-pairs .shell-mark { font-size: 56px }
.no-pairs p { margin: 0 }

.clutch > .lane:last-child { min-height: 1.75rem }
.clutch > .lane:last-child > .lane-name { padding-bottom: 0.3125rem }
.egg-lane .track { height: 1.4375rem; cursor: pointer }
.egg-lane.selected .track { background: color-mix(in srgb, var(--primary-text) 11%, transparent) }
.egg-lane.selected .lane-name { box-shadow: inset 3px 0 var(--primary-text); color: var(--primary-text) }

.spell, .window { inset-block: 2px }

.spell {
  display: flex;
  align-items: center;
  border-radius: 4px;
  background: var(--fill);
  box-shadow: 0 0 0 0.5px var(--sheet);
  color: var(--ink);
  font-size: 0.72rem;
}

/* A name has its spell's fill behind it, so that the window's stripes only show round it. */
.spell span {
  z-index: 1;
  overflow: hidden;
  margin-left: 0.3rem;
  padding-inline: 0.15rem 1px;
  border-radius: 2px;
  background: inherit;
  line-height: 1.22;
  text-overflow: ellipsis;
}

.projected .spell {
  border: 1px dashed color-mix(in srgb, var(--ink) 55%, transparent);
  background: color-mix(in srgb, var(--fill) 45%, var(--sheet));
}

.window {
  --stripe: color-mix(in srgb, var(--foreground) 20%, transparent);
  border: 1px solid color-mix(in srgb, var(--foreground) 55%, transparent);
  border-radius: 4px;
  background: repeating-linear-gradient(135deg, var(--stripe) 0 1.5px, transparent 0 5px);
  pointer-events: none;
}

.laying { inset-block: 0; display: flex; align-items: center; pointer-events: none }
.laying .shell-mark { margin-left: -0.92em; font-size: 16px }
.projected .shell-mark { border-style: dashed; background: var(--sheet) }

.pen-time { bottom: 1px; height: 5px; border-radius: 3px; background: var(--fill) }

.cuts { position: absolute; inset: 0; z-index: 2; cursor: ew-resize; pointer-events: none }
.cut { inset-block: 0; width: 12px; margin-left: -6px; border-radius: 4px; pointer-events: auto; touch-action: none }
.cut.nearest { z-index: 1 }

.cut::after {
  content: "";
  position: absolute;
  inset: 5px calc(50% - 2.5px);
  border: 1px solid var(--input);
  border-radius: 3px;
  background: light-dark(#fff, #d9d2c2);
  transition: inset 0.1s;
}

.cut:is(:hover, :focus)::after { inset-block: 1px; border-color: var(--primary-text); background: var(--primary-text) }

@media (pointer: coarse) {
  .cut { width: 24px; margin-left: -12px }
}

.trouble { bottom: 1px; height: 3px; border-radius: 2px; background: var(--alarm); pointer-events: none }

#chosen-day {
  inset-block: 0;
  border: 2px solid var(--primary-text);
  border-radius: 3px;
  pointer-events: none;
  scroll-margin: 1rem 3rem;
}

.ending { top: 1px; display: flex; align-items: center; gap: 0.2rem; padding-left: 0.25rem; font-size: 0.72rem }
.ending svg { flex: none; width: 14px; max-width: none; height: 14px }

.wait-to-lay {
  top: -0.45rem;
  height: 1.25rem;
  border: solid var(--input);
  border-width: 0 0 1px 1px;
  border-style: dotted;
  border-bottom-left-radius: 8px;
  color: var(--muted-foreground);
  font-size: 0.68rem;
  font-style: italic;
}

.wait-to-lay span { display: block; overflow: hidden; margin: 0.25rem 1rem 0 0.3rem; text-overflow: ellipsis }

/* Foster pairs */

.sitting { top: 9px; border-top: 2px solid var(--fill) }

.ready {
  top: 2px;
  height: 16px;
  overflow: hidden;
  border: 1.5px solid var(--fill);
  border-radius: 8px;
  background: color-mix(in srgb, var(--fill) 30%, var(--sheet));
  color: var(--ink);
  font-size: 0.68rem;
  line-height: 14px;
  text-align: center;
  text-overflow: ellipsis;
}

.suggested .ready { border-color: var(--primary); background: var(--primary); color: var(--primary-foreground) }
.held { top: 19px; height: 3px; background: color-mix(in srgb, var(--ink) 55%, var(--fill)) }
.foster-lane:last-child { min-height: 1.75rem }

/* Incubators and pens */

/* They stay in sight while eggs are moved, unless there are so many that they'd hide the eggs. */
@media screen and (min-width: 60rem) and (min-height: 44rem) {
  .hatchery:not(:has(.room-lane:nth-child(4))) { position: sticky; bottom: 0; z-index: 4 }
  .calendar-frame { scroll-padding-bottom: 11rem }
}

.hatchery {
  --sheet: light-dark(#fbf7ec, #262420);
  border-bottom: 0;
  background-color: var(--sheet);
  box-shadow: 0 -1px var(--rule), 0 -6px 10px -4px light-dark(#5b47201f, #0008);
}

.room-lane { height: 2.5rem }
.room-lane .track { margin-bottom: 4px; border-bottom: 1px solid var(--rule) }
.load, .brim { bottom: 0; height: calc(var(--count) / var(--top) * 100%) }
.brim { position: absolute; inset-inline: 0; border-top: 1px dashed var(--input); opacity: 0.6 }

.load {
  display: flex;
  align-items: end;
  justify-content: center;
  background: var(--fill);
  color: var(--ink);
  font-size: 0.68rem;
  font-weight: 600;
  line-height: 1;
}

.over { --fill: var(--alarm); --ink: var(--on-alarm); background: var(--alarm) }

/* The key */

.legend {
  display: flex;
  flex-wrap: wrap;
  gap: 0.1rem 1rem;
  margin: 0;
  padding: 0.4rem 0.875rem;
  border-top: 1px solid var(--rule);
  color: var(--muted-foreground);
  font-size: 0.75rem;
}

.legend li { display: flex; align-items: center; gap: 0.35rem; margin: 0 }
:where(.legend) i { width: 20px; height: 11px; max-height: 11px; border-radius: 3px; background: var(--fill) }
