// Which eggs get a foster nest when they're all matched at once, and whose.
import ./days { Span }
import ./egg { Egg, EggId }
import ./occupancy { load }
import ./season { Season }
import ./sharing { share_out }

pub fn takes_part(season: Season, egg: Egg) -> Bool {
  if egg.outcome is not :developing or egg.is_late() { return false }
  if egg.is_projected and egg.laid < egg.today { return false }
  if season.marks.get(egg.id) == :hand_rear { return false }
  window = egg.hatching_window() else return false
  for day in window.first..=window.last {
    if egg.place_on(day) is not some(:incubator(_)) { return false }
  }

  true
}

pub fn window_of(egg: Egg) -> Span {
  egg.hatching_window() else panic("an egg that has failed takes no part")
}

// The eggs that take part, highest first. The sort is stable, so ties keep the calendar's order.
pub fn ranked(season: Season, eggs: [Egg]) -> List<Egg> {
  eggs.filter(egg => takes_part(season, egg)).sorted_by(egg => {
    (season.marks.get(egg.id) != :foster_first, egg.is_projected, egg.due.first)
  })
}

// The foster pair for each egg that gets one.
pub fn pair_up(season: Season, eggs: [Egg]) -> Map<EggId, Int> {
  entrants = ranked(season, eggs)
  berths = season.fosters.keys()
    .flat_map(id => berths_under(season, eggs, id))
    .sorted_by(berth => berth.span.last)

  var pairs = Map<EggId, Int>()
  for rank, share in share_out(entrants.map(window_of), berths.map(berth => berth.span)) {
    if share.berth is some(berth) { pairs[entrants[rank].id] = berths[berth].foster }
  }

  pairs
}

// Room for one more egg, on days when the pair is ready. The chick stays, so it has to last to the
// end of the sitting.
data Berth { foster: Int, span: Span }

// The one that opens last comes first, so that an egg leaves the others for those that need them.
fn berths_under(season: Season, eggs: [Egg], id: Int) -> List<Berth> {
  foster = season.foster(id)
  ready = foster.readiness()
  counts = ready.days().map(day => load(season, eggs, :nest(id), day))

  var berths = List<Berth>()
  for others in 0..foster.room {
    first = ready.first + (counts.find_last_where(count => count > others) else -1) + 1
    if first <= ready.last {
      berths.push(Berth { foster: id, span: Span { ..ready, first } })
    }
  }

  berths
}
