// The parts that every row of the calendar is made of.
import locale
import time { Date }
import ../rules/days { Span, runs }
import ../state/planner
import ../state/selection
import ../words

// A box that's as wide as its days. The style sheet places it, from the calendar's first day.
pub view Stretch(span: Span, children: view(), ...div) {
  <div class="stretch" style.--from={span.first} style.--length={span.size()} ...>children()</div>
}

pub view Axis(days: Span) {
  live months = runs(days.first, days.days().map(day => Date.from_day_number(day).with_day(1)))

  <div class="lane axis">
    <div class="lane-name"></div>
    <div class="track">
      for month in @months key month.span.first {
        if month.span.size() < 5 { continue }
        <Stretch span={month.span} class="month">
          {locale.date(
            month.value,
            if month.span.size() < 14 { :short_month } else { :month_and_year },
          )}
        </Stretch>
      }
      for week in 0..days.size() / 7 {
        monday = days.first + week * 7
        <Stretch span={Span.on(monday)} class="tick">"{Date.from_day_number(monday).day}"</Stretch>
      }
      <Stretch span={Span.on(planner.today)} class="flag today" id="today">
        <span>"Today"</span>
      </Stretch>
      if selection.day is some(day) {
        <Stretch span={Span.on(day)} class="flag chosen"><span>{words.date(day)}</span></Stretch>
      }
      if selection.pointed_day is some(day) {
        <Stretch span={Span.on(day)} class="flag pointed"><span>{words.date(day)}</span></Stretch>
      }
    </div>
  </div>
}

// The selected egg's window runs down through every lane, to hold against the fosters' readiness.
pub view Guides() {
  <div class="guides">
    if selection.egg?.hatching_window() is some(window) { <Stretch span={window} class="band"/> }
    <Stretch span={Span.on(planner.today)} class="guide today"/>
    if selection.day is some(day) { <Stretch span={Span.on(day)} class="guide chosen"/> }
    if selection.pointed_day is some(day) { <Stretch span={Span.on(day)} class="guide pointed"/> }
  </div>
}

pub fn day_under(event: PointerEvent, days: Span) -> Int {
  time_under(event, days).floor().to_int_clamped(days.first, days.last)
}

// The day under the pointer, with its fraction. The handler's element has to be as wide as `days`.
pub fn time_under(event: PointerEvent, days: Span) -> F64 {
  F64(days.first) + event.x / max(event.width, 1.0) * F64(days.size())
}

// Whole weeks, from a Monday, with a little space round the days that are in use.
pub fn whole_weeks(busy: Span) -> Span {
  Span { first: monday_of(busy.first - 2), last: monday_of(busy.last + 3) + 6 }
}

fn monday_of(day: Int) -> Int { Date.from_day_number(day).monday().day_number() }
