// A pair that can sit on another's egg, and rear the chick.
import ./days { Day, Span }
import ./species { ClutchSize, Days }

pub data Foster {
  name: Text,
  began_sitting: Day,
  // They'll accept a chick once they have sat this long, and they leave after `gives_up_after`.
  ready_after: Days,
  gives_up_after: Days,
  // How many eggs and chicks the nest holds.
  room: ClutchSize,
} where ready_after <= gives_up_after

pub fn Foster.sitting(self) -> Span {
  Span { first: @began_sitting, last: @began_sitting + @gives_up_after }
}

pub fn Foster.readiness(self) -> Span {
  Span { first: @began_sitting + @ready_after, last: @began_sitting + @gives_up_after }
}
