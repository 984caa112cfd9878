// The plan as a list of things that happen, day by day.
import ./egg { Egg, EggId }
import ./journey { Place }

pub type Happening =
  | laid
  | expected
  | moves(from: Place, to: Place)
  | falls_due(until: Int)
  | hatched
  | failed

pub data Item { day: Int, egg: EggId, age: Int, happening: Happening }

// The move that takes the egg to its place on `day`, if it was somewhere else. Every egg is laid in
// its parents' nest.
spec fn move_on(egg: Egg, day: Int) -> Happening? {
  to = try egg.place_on(day)
  from = egg.place_on(day - 1) else :parents
  if from == to { none } else { :moves(from, to) }
}

spec fn lists_every_move(items: [Item], egg: Egg) -> Bool {
  every day in egg.life().first..=egg.life().last {
    if move_on(egg, day) is some(move) {
      any it in items { it.day == day and it.egg == egg.id and it.happening == move }
    }
  }
}

spec fn is_true_of(it: Item, egg: Egg) -> Bool {
  it.egg == egg.id
    and it.age == it.day - egg.laid
    and if it.happening is :moves(_, _) { move_on(egg, it.day) == it.happening }
}

pub fn agenda_for(eggs: [Egg]) -> List<Item> {
  // The keeper works from this, so it has each move on the calendar, on its day, and no other.
  claim every egg in eggs { lists_every_move(result, egg) }
  claim every it in result {
    any egg in eggs { is_true_of(it, egg) }
  }

  claim every i in 1..result.size { result[i - 1].day <= result[i].day }

  eggs.flat_map(egg => items_for(egg)).sorted_by(it => it.day)
}

fn items_for(egg: Egg) -> List<Item> {
  claim lists_every_move(result, egg)
  claim every it in result { is_true_of(it, egg) }

  var items: List<Item> = [item(egg, egg.laid, if egg.is_projected { :expected } else { :laid })]

  // Every egg is laid in its parents' nest, so a first spell elsewhere takes a move too.
  var place = Place.parents
  for spell in egg.spells() {
    if spell.value != place {
      items.push(item(egg, spell.span.first, :moves(place, spell.value)))
    }

    place = spell.value
  }

  items.push(match egg.outcome {
    :developing => item(egg, egg.due.first, :falls_due(egg.due.last))
    :hatched(_) => item(egg, egg.life().last, :hatched)
    :failed(_) => item(egg, egg.life().last, :failed)
  })

  items
}

fn item(egg: Egg, day: Int, happening: Happening) -> Item {
  Item { day, egg: egg.id, age: egg.age_on(day), happening }
}
