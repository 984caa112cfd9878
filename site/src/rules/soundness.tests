import ./example { example_season }
import ./fixtures { one_pair, one_pair_laying_again }

expect read_season(json.encode(example_season(20_000))) == example_season(20_000)

test "a season whose egg is in a missing incubator isn't read" {
  var season = one_pair_laying_again()
  season.incubators.retain((id, _) => id != 1)
  expect read_season(json.encode(season)) is none
}

test "timings that contradict each other aren't read" {
  text = json.encode(one_pair()).replace(`"longest_incubation":32`, `"longest_incubation":28`)
  expect read_season(text) is none
}

test "dates may be a year apart, but no more" {
  var season = one_pair()
  if edit season.fosters.get(1) is some(foster) { foster.began_sitting = 466 }
  verify(season)
  if edit season.fosters.get(1) is some(foster) { foster.began_sitting = 467 }
  expect verify(season) fails :over_a_year(
    Dated { day: 100, occasion: :laying(_) },
    Dated { day: 467, occasion: :sitting(1) },
  )
}

test "a pair's eggs have to be in order" {
  var season = one_pair()
  if edit season.pairs.get(1) is some(pair) { pair.layings[0].eggs[1].laid = 99 }
  expect verify(season) fails :out_of_order
}

test "two places can't share a name, whatever its case" {
  var season = one_pair()
  if edit season.fosters.get(1) is some(foster) { foster.name = "INCUBATOR 2" }
  expect verify(season) fails :same_name("Incubator 2")
}

test "a season that was saved before a pair could finish laying is read, with none finished" {
  text = json.encode(one_pair()).replace(`,"is_finished":false`, "")
  expect not text.contains("is_finished")
  expect read_season(text) == one_pair()
}

test "a season that was saved before eggs could be matched is read, with no marks" {
  text = json.encode(one_pair()).replace(`,"marks":[],"days_ahead":3`, "")
  expect not text.contains("marks") and not text.contains("days_ahead")
  expect read_season(text) == one_pair()
}
