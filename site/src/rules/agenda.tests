import ./calendar_eggs { all_eggs }
import ./fixtures { first_egg, one_pair_laying_again, second_egg }

fn listed_on(today: Int) -> List<(EggId, Happening)> {
  items = agenda_for(all_eggs(one_pair_laying_again(), today))
  items.filter(it => it.day == today).map(it => (it.egg, it.happening))
}

test "a laid egg is under today once, from its first due date on, and a projected one isn't" {
  expect listed_on(128) == []
  expect listed_on(129) == [(first_egg, :falls_due(132))]
  expect listed_on(131) == [(first_egg, :falls_due(132)), (second_egg, :falls_due(134))]
  expect listed_on(133) == [(first_egg, :overdue), (second_egg, :falls_due(134))]

  // The projected eggs fell due on 153 and 156, and the laid ones' bars stop on 250 and 252.
  for today in [154, 157, 300] {
    expect listed_on(today) == [(first_egg, :overdue), (second_egg, :overdue)]
  }
}
