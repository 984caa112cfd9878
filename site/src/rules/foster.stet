// A pair that can sit on another's egg, and rear the chick.
import ./days { Day, Span }
import ./species { ClutchSize, Days, Species }

pub data Foster {
  name: Text,
  began_sitting: Day,
  // They'll accept a chick once they have sat this long, and they leave after `gives_up_after`.
  ready_after: Days,
  gives_up_after: Days,
  // How many eggs and chicks the nest holds.
  room: ClutchSize,
} where ready_after <= gives_up_after

pub fn Foster.sitting(self) -> Span {
  Span { first: @began_sitting, last: @began_sitting + @gives_up_after }
}

pub fn Foster.readiness(self) -> Span {
  Span { first: @began_sitting + @ready_after, last: @began_sitting + @gives_up_after }
}

// A first guess, that a pair will take a chick for a quarter of the incubation on either side.
pub fn typical_foster(species: Species) -> Foster {
  slack = species.shortest_incubation / 4
  Foster {
    name: "",
    began_sitting: 0,
    ready_after: species.shortest_incubation - slack,
    gives_up_after: min(species.longest_incubation + slack, 120),
    room: 1,
  }
}
