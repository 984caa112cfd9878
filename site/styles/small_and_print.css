/* On a narrow screen the panel goes under the calendar. A selected egg's shares the screen with it. */
@media screen and (max-width: 60rem) {
  .app { grid-template: auto 72dvh auto / minmax(0, 1fr); height: auto; padding: 0 0.5rem 0.5rem }
  .app:has(.inspector) { grid-template-rows: auto minmax(9rem, 1fr) minmax(12rem, 1.1fr); height: 100dvh }
  .panel { margin-top: 0.5rem }
  .calendar { min-width: calc(var(--names) + var(--days) * 10px) }
  .legend { flex-wrap: nowrap; overflow-x: auto; white-space: nowrap }
}

@media screen and (max-width: 40rem) {
  .masthead { gap: 0.25rem 0.6rem; padding-block: 0.5rem }
  .masthead h1 { font-size: 1.15rem }
  .masthead [role="tablist"] { order: 1; flex-basis: 100%; margin: 0 }
  .masthead .tools { flex-basis: 100%; justify-content: space-between; gap: 0 }
  .masthead .tools .ghost:not(.icon) svg { display: none }
  .calendar-frame { --names: 7.75rem }
  .lane-name { gap: 0.2rem; padding-inline: 0.5rem 0.25rem }
  .lane-name .plain { gap: 0.3rem }
  .room-lane small { display: none }
  .sheet { padding: 1rem }
}

@media print {
  body { background: none }
  .app { display: block; height: auto; padding: 0; print-color-adjust: exact }
  .app > main { display: block; border: 0 }
  .panel, .masthead :is(.tools, [role="tablist"]), .diary > header :is(label, button), .lane-name .add, .cut { display: none }
  .calendar-frame, .sheet { overflow: visible }
  .calendar { min-width: 0 }
  .lanes { break-inside: avoid }
}
