// A plan that fosters as many eggs as can be, for the keeper to accept or not.
import ./egg { Egg, EggId }
import ./occupancy { load, time_in_pens }
import ./pairing { pair_up, ranked, window_of }
import ./projection { all_eggs }
import ./season { Season }

pub data Fostering { foster: Int, day: Int }

// `full` has the pairs that are ready for the egg.
pub data LeftOver { key egg: EggId, full: List<Int> }

pub data Proposal {
  // The earliest window comes first.
  moves: Map<EggId, Fostering>,
  left_over: List<LeftOver>,
  // The season once the moves have been made.
  accepted: Season,
}

pub fn propose(season: Season, today: Int) -> Proposal {
  eggs = all_eggs(season, today)
  pairs = pair_up(season, eggs)
  turns = List
    .filled_by(eggs.size, index => index)
    .filter(index => pairs.has(eggs[index].id))
    .sorted_by(index => window_of(eggs[index]).first)

  var moves = Map<EggId, Fostering>(), accepted = copy season, planned = copy eggs
  for index in turns {
    egg = eggs[index]
    foster = pairs.get(egg.id) else panic("only a chosen egg has a turn")
    day = moving_day(season, planned, egg, foster) else panic("a chosen egg's nest has room")
    planned[index].journey.settle(:foster(foster), egg.age_on(day))
    accepted.journeys[egg.id] = planned[index].journey
    moves[egg.id] = Fostering { foster, day }
  }

  left_over = ranked(season, eggs)
    .filter(egg => not moves.has(egg.id))
    .map(egg => LeftOver { egg: egg.id, full: ready_fosters(season, egg) })

  Proposal { moves, left_over, accepted }
}

fn ready_fosters(season: Season, egg: Egg) -> List<Int> {
  window = window_of(egg)
  season.fosters.keys().filter(id => season.foster(id).readiness().covers(window))
}

// The first day on which the egg may go to this pair, or none if they can't take it. It looks back
// from the window, since a day that won't do rules out all those before it.
fn moving_day(season: Season, eggs: [Egg], egg: Egg, id: Int) -> Int? {
  (foster, window) = (season.foster(id), window_of(egg))
  if not foster.readiness().covers(window) { return none }
  earliest =
    max(max(window.first - season.days_ahead, foster.began_sitting), max(egg.laid, egg.today))

  var from = foster.sitting().last + 1
  while from > earliest {
    day = from - 1
    if day < window.first and egg.place_on(day) is not some(:incubator(_)) { break }
    if load(season, eggs, :nest(id), day) >= foster.room { break }
    from = day
  }

  if from <= window.first { from } else { none }
}

// The most chicks that the pens may hold on one day, from today on.
pub fn peak_in_pens(season: Season, today: Int) -> Int {
  eggs = all_eggs(season, today)
  last = eggs.filter_map(egg => time_in_pens(season, egg)?.last).max() else today

  var peak = 0
  for day in today..=last { peak = max(peak, load(season, eggs, :pens, day)) }
  peak
}
