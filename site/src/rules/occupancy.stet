// How full each incubator, foster nest and the rearing pens are. An egg that hasn't hatched yet
// may do so on any day of its window, so each count allows for the worst of those.
import ./days { Run, Span, runs }
import ./egg { Egg }
import ./season { Season }

// Somewhere that has only so much room.
pub type Site = incubator(id: Int) | nest(foster: Int) | pens

pub fn takes_room(season: Season, egg: Egg, site: Site, day: Int) -> Bool {
  // An egg counts wherever it lies. A chick stays in the foster nest in which it hatched, and one
  // from an incubator spends its first days in the pens.
  claim result == match site {
    :incubator(id) => egg.place_on(day) == :incubator(id)
    :nest(id) => egg.place_on(day) == :foster(id) or any hatch: Int {
      hatch <= day and may_hatch_on(egg, hatch) and egg.place_on(hatch) == :foster(id)
    }
    :pens => any hatch: Int {
      hatch <= day < hatch + season.species.days_in_pen
        and may_hatch_on(egg, hatch)
        and egg.place_on(hatch) is some(:incubator(_))
    }
  }

  match site {
    :incubator(id) => egg.place_on(day) == :incubator(id)
    :nest(id) => egg.place_on(day) == :foster(id) or may_be_chick_in_nest(egg, id, day)
    :pens => may_be_chick_in_pens(egg, season.species.days_in_pen, day)
  }
}

pub spec fn may_hatch_on(egg: Egg, day: Int) -> Bool {
  egg.hatching_window() is some(window) and window.first <= day <= window.last
}

fn may_be_chick_in_nest(egg: Egg, foster: Int, day: Int) -> Bool {
  window = egg.hatching_window() else return false
  for hatch in window.first..=min(window.last, day) {
    if egg.place_on(hatch) == :foster(foster) { return true }
  }

  false
}

fn may_be_chick_in_pens(egg: Egg, days_in_pen: Size, day: Int) -> Bool {
  window = egg.hatching_window() else return false
  for hatch in window.first..=min(window.last, day) {
    if day - hatch < days_in_pen and egg.place_on(hatch) is some(:incubator(_)) { return true }
  }

  false
}

// From the first day to the last on which the egg's chick may be in the pens.
pub fn time_in_pens(season: Season, egg: Egg) -> Span? {
  claim every day: Int {
    if takes_room(season, egg, :pens, day) { result is some(span) and span.has(day) }
  }

  claim if result is some(span) {
    takes_room(season, egg, :pens, span.first) and takes_room(season, egg, :pens, span.last)
  }

  window = try egg.hatching_window()
  hatches = window.days().filter(day => egg.place_on(day) is some(:incubator(_)))
  Span { first: try hatches.first(), last: (try hatches.last()) + season.species.days_in_pen - 1 }
}

pub fn load(season: Season, eggs: [Egg], site: Site, day: Int) -> Int {
  eggs.count(egg => takes_room(season, egg, site, day))
}

// The load on each day of `span`, with equal days joined.
pub fn loads(season: Season, eggs: [Egg], site: Site, span: Span) -> List<Run<Int>> {
  claim every day in span.first..=span.last {
    any run in result { run.span.has(day) }
  }

  claim every run in result {
    every day in run.span.first..=run.span.last { run.value == load(season, eggs, site, day) }
  }

  runs(span.first, span.days().map(day => load(season, eggs, site, day)))
}

// The room that the keeper entered, or none if the season has no such site.
pub spec fn room_in(season: Season, site: Site) -> Int? {
  match site {
    :incubator(id) => season.incubators.get(id)?.room
    :nest(id) => season.fosters.get(id)?.room
    :pens => season.pen_room
  }
}

pub fn capacity(season: Season, site: Site) -> Int {
  claim room_in(season, site) == result

  match site {
    :incubator(id) => season.incubator(id).room
    :nest(id) => season.foster(id).room
    :pens => season.pen_room
  }
}

pub data Overflow { site: Site, span: Span, peak: Int }

// The load reaches `peak` on a day of `span`, and never passes it.
pub spec fn is_peak(season: Season, eggs: [Egg], site: Site, span: Span, peak: Int) -> Bool {
  (every day in span.first..=span.last { load(season, eggs, site, day) <= peak })
    and any day in span.first..=span.last { load(season, eggs, site, day) == peak }
}

// Each stretch of `span` on which the site holds more than it has room for.
pub fn overflows(season: Season, eggs: [Egg], site: Site, span: Span) -> List<Overflow> {
  claim every day in span.first..=span.last {
    (load(season, eggs, site, day) > capacity(season, site))
      == any overflow in result { overflow.span.has(day) }
  }

  claim every overflow in result {
    overflow.site == site
      and span.first <= overflow.span.first
      and overflow.span.last <= span.last
      and is_peak(season, eggs, site, overflow.span, overflow.peak)
  }

  room = capacity(season, site)
  counts = span.days().map(day => load(season, eggs, site, day))
  crowded = runs(span.first, counts.map(count => count > room)).filter(run => run.value)
  crowded.map(run => {
    during = counts[run.span.first - span.first..run.span.last - span.first + 1]
    Overflow { site, span: run.span, peak: during.max() else panic("a run is never empty") }
  })
}
