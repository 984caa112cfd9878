import ./egg { Egg }
import ./fixtures { first_egg, one_pair_laying_again, second_egg, today }
import ./moves { Move }
import ./projection { find_egg }

fn egg_in(season: Season, id: EggId, on: Int = today) -> Egg {
  find_egg(season, id, on) else panic("no such egg")
}

// The day on which each of an egg's spells begins, and its place.
fn spells(season: Season, id: EggId) -> List<(Int, Place)> {
  egg_in(season, id).spells().map(spell => (spell.span.first, spell.value))
}

// The first egg is due on days 129 to 132, and is in incubator 1 from day 110. The second is due on
// 131 to 134, and is under foster 1 from day 115. Then these moves are made.
fn nest_taken(moves: [(EggId, Move)] = []) -> Season {
  var season = moved(one_pair_laying_again(), second_egg, :settle(115, :foster(1)), today)
  for (id, move) in moves { season = moved(season, id, move, today) }
  season
}

const usual = Swap { egg: first_egg, day: 120, foster: 1, other: second_egg, place: :incubator(1) }

test "a swap replaces the egg's later moves, and keeps the other's" {
  season =
    nest_taken([(first_egg, :settle(123, :incubator(2))), (second_egg, :settle(126, :foster(2)))])

  after = swapped(season, usual, today)
  expect spells(after, first_egg) == [(100, :parents), (110, :incubator(1)), (120, :foster(1))]
  expect spells(after, second_egg) == [
    (102, :parents), (110, :incubator(1)), (115, :foster(1)), (120, :incubator(1)),
    (126, :foster(2)),
  ]
}
