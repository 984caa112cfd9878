// Everything that the keeper has entered. The calendar is worked out from this, and isn't stored.
import json { Json }
import ./days { Day }
import ./egg { EggId, Outcome }
import ./foster { Foster }
import ./journey { Journey, Place }
import ./species { ClutchSize, Species, largest_clutch }

pub data LaidEgg { laid: Day, outcome: Outcome = :developing }

// A clutch that the pair has begun. `awaited` is how many of its eggs are still to come.
pub data Laying { eggs: List<LaidEgg>, awaited: Size = 0 }
  where eggs.size > 0 and eggs.size + awaited <= largest_clutch

pub fn Laying.size(self) -> ClutchSize { @eggs.size + @awaited }

// A pair that's finished lays no more eggs this season.
pub data Pair { name: Text, layings: List<Laying> = [], is_finished: Bool = false }

pub fn Pair.laying_days(self) -> List<Day> {
  @layings.flat_map(laying => laying.eggs.map(egg => egg.laid))
}

// Whether a clutch's awaited eggs have been given up on. They stay entered, in case that's undone.
pub fn Pair.is_done_with(self, clutch: Size) -> Bool { @is_finished or clutch + 1 < @layings.size }

pub type Room = Int where 0 <= it <= 999, "Enter a number from 0 to 999."
pub data Incubator { name: Text, room: Room }

// What the keeper wants for an egg when all of them are matched to fosters.
pub type Mark = foster_first | hand_rear

pub const usual_days_ahead = 3
pub const most_days_ahead = 30
pub type DaysAhead = Int where 0 <= it <= most_days_ahead

pub data Season {
  species: Species,
  is_example: Bool = false,
  // No clutch is projected to begin after this day.
  laying_ends: Day? = none,
  pairs: Map<Int, Pair> = Map(),
  fosters: Map<Int, Foster> = Map(),
  incubators: Map<Int, Incubator> = Map(),
  // How many chicks the rearing pens hold in all.
  pen_room: Room = 4,
  // Journeys are kept apart from laying dates, so that a projected egg can be planned for, and
  // keeps its plan when it's laid. An egg that has none stays with its parents.
  journeys: Map<EggId, Journey> = Map(),
  // Marks are kept in the same way, and for as long. Most eggs have none.
  marks: Map<EggId, Mark> = Map(),
  // How long before its hatching window a matched egg should go to its fosters.
  days_ahead: DaysAhead = usual_days_ahead,
}

pub Season is Json

pub fn Season.journey(self, id: EggId) -> Journey { @journeys.get(id) else Journey {} }

// What was entered for an egg, or none if it hasn't been laid.
pub fn Season.entry(self, id: EggId) -> LaidEgg? {
  pair = try @pairs.get(id.pair)
  laying = try pair.layings.get(id.clutch)
  laying.eggs.get(id.number)
}

// Whether the egg's clutch has been begun, though this egg may still be awaited.
pub fn Season.has_entered_clutch(self, id: EggId) -> Bool {
  @pairs.get(id.pair) is some(pair) and id.clutch < pair.layings.size
}

pub fn Season.has_outcome(self, id: EggId) -> Bool {
  @entry(id) is some(entry) and entry.outcome is not :developing
}

pub fn Season.pair(self, id: Int) -> Pair { @pairs.get(id) else panic("there's no such pair") }

pub fn Season.is_finished(self, pair: Int) -> Bool { @pairs.get(pair)?.is_finished == true }

pub fn Season.foster(self, id: Int) -> Foster {
  @fosters.get(id) else panic("there's no such foster pair")
}

pub fn Season.incubator(self, id: Int) -> Incubator {
  @incubators.get(id) else panic("there's no such incubator")
}

pub fn Season.places(self) -> List<Place> {
  var places: List<Place> = [:parents]
  for id, _ in @incubators { places.push(:incubator(id)) }
  for id, _ in @fosters { places.push(:foster(id)) }
  places
}

pub fn Season.has_place(self, place: Place) -> Bool {
  match place {
    :parents => true
    :incubator(id) => @incubators.has(id)
    :foster(id) => @fosters.has(id)
  }
}
