// An egg on the calendar, whether it has been laid or is only projected.
import ./days { Run, Span, runs }
import ./journey { Journey, Place }

pub const oldest_age = 150

pub type Age = Int where 0 <= it <= oldest_age
pub type Outcome = developing | hatched(age: Age) | failed(age: Age)

// `clutch` and `number` count from 0.
pub data EggId { pair: Int, clutch: Size, number: Size }

pub data Egg {
  key id: EggId,
  laid: Size,
  is_projected: Bool,
  // The days on which the species' timings say that it's due.
  due: Span,
  journey: Journey,
  outcome: Outcome,
  // The day for which the calendar was worked out.
  today: Int,
} where laid < due.first

pub type Spell = Run<Place>

pub fn Egg.age_on(self, day: Int) -> Int { day - @laid }

// It has been laid, and its due dates have passed with no hatch or failure entered.
pub fn Egg.is_late(self) -> Bool {
  not @is_projected and @outcome is :developing and @due.last < @today
}

// The days on which it may hatch, or the day on which it did. A failed egg has none. A laid one
// with no outcome is taken to be unhatched today, or on the day that its bar stopped.
pub fn Egg.hatching_window(self) -> Span? {
  claim (result is none) == (@outcome is :failed(_))
  claim if result is some(window) { @laid <= window.first and window.last == @life().last }
  claim if @is_late() { result == Span.on(@life().last) }
  claim if @is_projected and @outcome is :developing { result == @due }

  // An egg that the keeper still has isn't taken to have hatched, unless its bar has stopped.
  claim if not @is_projected and @outcome is :developing and result is some(window) {
    @today <= window.first or (window.first == @laid + 150 and @life().last == window.first)
  }

  match @outcome {
    :developing if @is_projected => @due
    :developing if @is_late() => Span.on(@life().last)
    :developing => Span { first: max(@due.first, @today), last: @due.last }
    :hatched(age) => Span.on(@laid + age)
    :failed(_) => none
  }
}

// The days on which it needs a place. Until it's known to have hatched, it may take the longest,
// and a late egg is still there today.
pub fn Egg.life(self) -> Span {
  last = match @outcome {
    :developing if @is_late() => min(@today, @laid + oldest_age)
    :developing => @due.last
    :hatched(age) | :failed(age) => @laid + age
  }

  Span { first: @laid, last }
}

pub fn Egg.place_on(self, day: Int) -> Place? {
  // Every egg has a place on every day until it hatches.
  claim if @hatching_window() is some(window) {
    (result is not none) == (@laid <= day <= window.last)
  }

  claim if result is some(place) { place == @journey.place_at(day - @laid) }

  if @life().has(day) { @journey.place_at(@age_on(day)) } else { none }
}

// The pieces of the egg's bar.
pub fn Egg.spells(self) -> List<Spell> {
  // Each day of its life is in exactly one spell, and that spell names its place on that day.
  claim every day in @life().first..=@life().last {
    any spell in result { spell.span.has(day) }
  }

  claim every later in 0..result.size {
    every earlier in 0..later { result[earlier].span.last < result[later].span.first }
  }

  claim every spell in result {
    every day in spell.span.first..=spell.span.last { @place_on(day) == spell.value }
  }

  // A spell ends only where the egg moves, or at an end of its bar.
  claim every spell in result {
    @place_on(spell.span.first - 1) != spell.value and @place_on(spell.span.last + 1) != spell.value
  }

  runs(@laid, List.filled_by(@life().size(), age => @journey.place_at(age)))
}

// Whether it's in `place` on any day on which it may hatch.
pub fn Egg.may_hatch_in(self, place: Place) -> Bool {
  claim result
    == (@hatching_window() is some(span)
      and any day in span.first..=span.last { @place_on(day) == place })

  window = @hatching_window() else return false
  for day in window.first..=window.last {
    if @place_on(day) == place { return true }
  }

  false
}
