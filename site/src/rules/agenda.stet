// The plan as a list of things that happen, day by day.
import ./egg { Egg, EggId }
import ./journey { Place }

pub type Happening =
  | laid
  | expected
  | moves(from: Place, to: Place)
  | falls_due(until: Int)
  | hatched
  | failed

pub data Item { day: Int, egg: EggId, age: Int, happening: Happening }

// The earliest comes first.
pub fn agenda_for(eggs: [Egg]) -> List<Item> {
  eggs.flat_map(egg => items_for(egg)).sorted_by(it => it.day)
}

fn items_for(egg: Egg) -> List<Item> {
  var items: List<Item> = [item(egg, egg.laid, if egg.is_projected { :expected } else { :laid })]

  // Every egg is laid in its parents' nest, so a first spell elsewhere takes a move too.
  var place = Place.parents
  for spell in egg.spells() {
    if spell.value != place {
      items.push(item(egg, spell.span.first, :moves(place, spell.value)))
    }

    place = spell.value
  }

  items.push(match egg.outcome {
    :developing => item(egg, egg.due.first, :falls_due(egg.due.last))
    :hatched(_) => item(egg, egg.life().last, :hatched)
    :failed(_) => item(egg, egg.life().last, :failed)
  })

  items
}

fn item(egg: Egg, day: Int, happening: Happening) -> Item {
  Item { day, egg: egg.id, age: egg.age_on(day), happening }
}
