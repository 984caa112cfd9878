// The plan as a list of things that happen, day by day.
import ./egg { Egg, EggId }
import ./journey { Place }

pub type Happening =
  | laid
  | expected
  | moves(from: Place, to: Place)
  | falls_due(until: Int)
  | overdue
  | hatched
  | failed

pub data Item { day: Int, egg: EggId, age: Int, happening: Happening }

// The move that takes the egg to its place on `day`, if it was somewhere else. Every egg is laid in
// its parents' nest.
spec fn move_on(egg: Egg, day: Int) -> Happening? {
  to = try egg.place_on(day)
  from = egg.place_on(day - 1) else :parents
  if from == to { none } else { :moves(from, to) }
}

spec fn lists_move_on(items: [Item], egg: Egg, day: Int) -> Bool {
  if move_on(egg, day) is some(move) {
    any it in items { it.day == day and it.egg == egg.id and it.happening == move }
  }
}

spec fn lists_every_move(items: [Item], egg: Egg) -> Bool {
  every day in egg.life().first..=egg.life().last { lists_move_on(items, egg, day) }
}

// The egg has been laid and has fallen due, and nobody has said what became of it.
spec fn is_watched(egg: Egg) -> Bool {
  not egg.is_projected and egg.outcome is :developing and egg.due.first <= egg.today
}

spec fn lists_if_watched(items: [Item], egg: Egg) -> Bool {
  if is_watched(egg) {
    any it in items {
      it.day == egg.today and it.egg == egg.id and it.happening is (:falls_due(_) | :overdue)
    }
  }
}

spec fn is_true_of(it: Item, egg: Egg) -> Bool {
  it.egg == egg.id and it.age == it.day - egg.laid and match it.happening {
    :laid => it.age == 0 and not egg.is_projected
    :expected => it.age == 0 and egg.is_projected
    :moves(_, _) => move_on(egg, it.day) == it.happening
    :falls_due(until) => egg.outcome is :developing
      and until == egg.due.last
      and (it.day == egg.due.first or (is_watched(egg) and it.day == egg.today and it.day <= until))
    :overdue => is_watched(egg) and it.day == egg.today and egg.due.last < it.day
    :hatched => egg.outcome is :hatched(age) and it.age == age
    :failed => egg.outcome is :failed(age) and it.age == age
  }
}

pub fn agenda_for(eggs: [Egg]) -> List<Item> {
  // The keeper works from this, so it has each move on the calendar, on its day, and no other.
  claim every egg in eggs { lists_every_move(result, egg) }
  claim every it in result {
    any egg in eggs { is_true_of(it, egg) }
  }

  // An egg that may hatch today, or should have by now, is never missing from today.
  claim every egg in eggs { lists_if_watched(result, egg) }

  claim every i in 1..result.size { result[i - 1].day <= result[i].day }

  eggs.flat_map(egg => items_for(egg)).sorted_by(it => it.day)
}

fn items_for(egg: Egg) -> List<Item> {
  claim lists_every_move(result, egg)
  claim lists_if_watched(result, egg)
  claim every it in result { is_true_of(it, egg) }

  var items: List<Item> = [item(egg, egg.laid, if egg.is_projected { :expected } else { :laid })]

  // Every egg is laid in its parents' nest, so a first spell elsewhere takes a move too.
  var place = Place.parents
  spells = egg.spells()
  for done, spell in spells {
    invariant place == (spells.get(done - 1)?.value else :parents)
    invariant every past in spells[..done] { lists_move_on(items, egg, past.span.first) }

    prove egg.place_on(spell.span.first) == spell.value
    prove place == (egg.place_on(spell.span.first - 1) else :parents)

    if spell.value != place {
      items.push(item(egg, spell.span.first, :moves(place, spell.value)))
    }

    place = spell.value
  }

  prove lists_every_move(items, egg)
  items.push(match egg.outcome {
    :developing => item(egg, egg.due.first, :falls_due(egg.due.last))
    :hatched(_) => item(egg, egg.life().last, :hatched)
    :failed(_) => item(egg, egg.life().last, :failed)
  })

  if egg.is_late() {
    items.push(item(egg, egg.today, :overdue))
  } else if not egg.is_projected and egg.outcome is :developing and egg.due.first < egg.today {
    items.push(item(egg, egg.today, :falls_due(egg.due.last)))
  }

  items
}

fn item(egg: Egg, day: Int, happening: Happening) -> Item {
  Item { day, egg: egg.id, age: egg.age_on(day), happening }
}
