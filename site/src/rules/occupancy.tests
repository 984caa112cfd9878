import ./calendar_eggs { all_eggs }
import ./fixtures { first_egg, one_pair_laying_again, today }
import ./moves { moved }

const spring = Span { first: 90, last: 200 }

fn busy_days(season: Season, site: Site) -> List<(Int, Int, Int)> {
  found = loads(season, all_eggs(season, today), site, spring).filter(run => run.value > 0)
  found.map(run => (run.span.first, run.span.last, run.value))
}

test "an egg keeps its place in an incubator to the end of its window" {
  expect busy_days(one_pair_laying_again(), :incubator(1)) == [(110, 132, 2), (133, 134, 1)]
  expect busy_days(one_pair_laying_again(), :incubator(2)) == []
}

test "a pen is kept from the earliest hatch until 21 days after the latest" {
  expect busy_days(one_pair_laying_again(), :pens) == [(129, 130, 1), (131, 152, 2), (153, 154, 1)]
}

test "only a chick from an incubator has time in the pens" {
  season = one_pair_laying_again()
  expect all_eggs(season, today).map(egg => time_in_pens(season, egg))
    == [some(Span { first: 129, last: 152 }), some(Span { first: 131, last: 154 }), none, none]
}

test "a fostered chick stays in the nest, and needs no pen" {
  season = moved(one_pair_laying_again(), first_egg, :settle(129, :foster(1)), today)
  expect busy_days(season, :nest(1)) == [(129, 200, 1)]
  expect busy_days(season, :pens) == [(131, 154, 1)]
}

test "a known hatch frees the incubator, and a failed egg needs no pen" {
  var season = one_pair_laying_again()
  if edit season.pairs.get(1) is some(pair) {
    pair.layings[0].eggs[0].outcome = :hatched(30)
    pair.layings[0].eggs[1].outcome = :failed(13)
  }

  expect busy_days(season, :incubator(1)) == [(110, 115, 2), (116, 130, 1)]
  expect busy_days(season, :pens) == [(130, 150, 1)]
}

test "a site that's exactly full doesn't overflow" {
  season = one_pair_laying_again()
  expect overflows(season, all_eggs(season, today), :pens, spring)
    == [Overflow { site: :pens, span: Span { first: 131, last: 152 }, peak: 2 }]
}
