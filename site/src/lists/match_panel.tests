// Match fosters, on the page.
import test_tabs { BrowserTab, css, wait }
import ../driver {
  change_field, day, drag_cut, drawn, example, lane, layings, move_to, open_page, open_season,
  places, problems, select, store_season, stored_season, stored_text,
}
import ../rules/egg { EggId }
import ../rules/foster { Foster }
import ../rules/journey { Journey }
import ../rules/season { Incubator, LaidEgg, Laying, Pair }
import ../rules/species { whooping_crane }

with test_tabs

fn match_fosters(tab: BrowserTab) {
  tab.click("Hatching")
  tab.click("Match fosters")
}

fn moves(tab: BrowserTab) -> List<Text> { tab.texts(css(".proposal .moves li")) }

fn left_over(tab: BrowserTab) -> List<Text> { tab.texts(css(".left-over li")) }

fn left_over_eggs(tab: BrowserTab) -> List<Text> { tab.texts(css(".left-over button")) }

fn peaks(tab: BrowserTab) -> List<Text> { tab.texts(css(".proposal footer b")) }

fn reason(tab: BrowserTab) -> List<Text> { tab.texts(css(".proposal .moves p")) }

fn set_days_ahead(tab: BrowserTab, days: Str) { tab.type("Days to move before the window", days) }

const first_moves: List<Text> = ["Willow 1b to Tule on Mar 8", "Sorrel 1a to Bulrush on Mar 12"]

test "a proposal lists its moves and what's left over, and changes nothing until it's accepted" {
  tab = open_page()
  before = problems(tab)
  match_fosters(tab)
  expect tab.texts(css(".proposal h3")) == ["2 eggs would go to fosters", "2 eggs are left over"]
  expect moves(tab) == first_moves
  expect left_over(tab) == [
    "Sorrel 1b Tule and Bulrush are ready, but full.",
    "Juniper 2a Bulrush and Cattail are ready, but full.",
  ]
  expect peaks(tab) == ["4 before", "2 after"]
  tab.click("Close the proposal")
  expect moves(tab) == [] and tab.is_focused("Match fosters")
  expect problems(tab) == before and tab.is_disabled("Undo") and stored_text(tab) is none
}

test "accepting leaves nothing more to propose, and one undo takes it back" {
  tab = open_page()
  match_fosters(tab)
  tab.click("Accept")
  expect tab.texts(css(".problems p")) == ["Incubator A may hold 4 eggs, with room for 3."]
  tab.click("Match fosters")
  expect moves(tab) == [] and not tab.is_visible("Accept")
  expect reason(tab) == ["Every foster pair that’s ready for one of these eggs is full."]
  expect left_over_eggs(tab) == ["Sorrel 1b", "Juniper 2a"]
  expect peaks(tab) == ["2 before", "2 after"]
  tab.click("Undo")
  expect stored_season(tab) == example() and tab.is_disabled("Undo")
  expect moves(tab) == first_moves
}

test "an accepted move is dragged like any other" {
  tab = open_page()
  match_fosters(tab)
  tab.click("Accept")
  tab.click("Calendar")
  expect places(tab, "Willow 1b") == ["Parents", "Incubator A", "Tule"]
  drag_cut(tab, "Willow 1b", 7.0, 4.0)
  expect drawn(tab, "{lane("Willow 1b")} .spell").last() == "Mar 5 – Mar 14"
}

test "a foster-first egg leaves the sooner pair to an egg that has no other" {
  tab = open_page()
  match_fosters(tab)
  tab.type("Mark for Sorrel 1b", "Foster first")
  expect moves(tab) == ["Willow 1b to Tule on Mar 8", "Sorrel 1b to Bulrush on Mar 15"]
  expect left_over_eggs(tab) == ["Sorrel 1a", "Juniper 2a"]
}

test "hand-rear eggs take no part, after a reload too" {
  tab = open_page()
  tab.click("Hatching")
  for egg in ["Willow 1b", "Sorrel 1b"] { tab.type("Mark for {egg}", "Hand-rear") }
  for _ in 0..2 {
    match_fosters(tab)
    for egg in ["Willow 1b", "Sorrel 1b"] { expect tab.value("Mark for {egg}") == "hand_rear" }
    expect moves(tab) == ["Sorrel 1a to Tule on Mar 12", "Juniper 2a to Bulrush on Mar 18"]
    expect left_over(tab) == [] and peaks(tab) == ["4 before", "3 after"]
    tab.reload()
  }
}

test "a nest that holds two is proposed for two eggs" {
  tab = open_page()
  for foster in ["Tule", "Bulrush"] { change_field(tab, foster, "Eggs the nest holds", "2") }
  match_fosters(tab)
  expect moves(tab) == [
    "Willow 1b to Tule on Mar 8",
    "Sorrel 1a to Tule on Mar 12",
    "Sorrel 1b to Bulrush on Mar 15",
    "Juniper 2a to Bulrush on Mar 18",
  ]
  expect peaks(tab) == ["4 before", "1 after"]
}

// Juniper 2a was laid on February 20, so it's 10 days old on March 2.
fn with_juniper_under(place: Str, until_age: Int) -> BrowserTab {
  tab = open_page()
  select(tab, "Juniper 2a", 10)
  tab.type("Place from Mar 2", place)
  select(tab, "Juniper 2a", until_age)
  move_to(tab, "Incubator A")
  tab.click("Close")
  tab
}

test "an egg isn't taken early from its parents, so their next clutch stays put" {
  tab = with_juniper_under("Parents", 18)
  expect layings(tab, "Juniper")[4] == "expected Mar 24"
  match_fosters(tab)
  tab.type("Mark for Juniper 2a", "Foster first")
  set_days_ahead(tab, "14")
  expect moves(tab) == ["Willow 1b to Tule on Mar 1", "Juniper 2a to Bulrush on Mar 10"]
  tab.click("Accept")
  tab.click("Calendar")
  expect places(tab, "Juniper 2a") == ["Parents", "Bulrush"]
  expect layings(tab, "Juniper")[4] == "expected Mar 24"
}

test "a move waits for an egg that's kept warm in that nest to leave" {
  tab = with_juniper_under("Tule", 18)
  match_fosters(tab)
  expect moves(tab) == ["Willow 1b to Tule on Mar 10", "Sorrel 1a to Bulrush on Mar 12"]
}

test "a nest that's still full as the window opens can't take the egg" {
  tab = with_juniper_under("Tule", 20)
  match_fosters(tab)
  expect moves(tab) == ["Sorrel 1a to Tule on Mar 12", "Sorrel 1b to Bulrush on Mar 15"]
  expect left_over(tab)[0] == "Willow 1b Sedge and Tule are ready, but full."
}

test "a projected egg ranks last unless it's marked, and drops out after its day" {
  tab = open_page()
  change_field(tab, "Cattail", "Eggs the nest holds", "2")
  select(tab, "Willow 2a", 22)
  move_to(tab, "Incubator B")
  match_fosters(tab)
  with_juniper = first_moves + ["Juniper 2a to Cattail on Mar 18"]
  expect moves(tab) == with_juniper
  expect left_over(tab)
    == ["Sorrel 1b Tule and Bulrush are ready, but full.", "Willow 2a Cattail is ready, but full."]

  tab.type("Mark for Willow 2a", "Foster first")
  expect moves(tab) == first_moves + ["Willow 2a to Cattail on Mar 29"]
  wait(48h)
  expect moves(tab) == first_moves + ["Willow 2a to Cattail on Mar 29"]
  wait(24h)
  expect moves(tab) == with_juniper and left_over_eggs(tab) == ["Sorrel 1b"]
}

test "the days before the window are saved and undone, and run from 0 to 30" {
  tab = open_page()
  match_fosters(tab)
  expect tab.value("Days to move before the window") == "3"
  expect tab.count(css(".proposal option")) == 31
  set_days_ahead(tab, "0")
  expect moves(tab) == ["Willow 1b to Tule on Mar 11", "Sorrel 1a to Bulrush on Mar 15"]
  set_days_ahead(tab, "30")
  expect moves(tab) == ["Willow 1b to Tule on Mar 1", "Sorrel 1a to Bulrush on Mar 1"]
  tab.click("Undo")
  tab.reload()
  match_fosters(tab)
  expect tab.value("Days to move before the window") == "0"
}

test "the proposal follows another tab, and accepting it keeps that tab's work" {
  (one, other) = (open_page(), open_page())
  match_fosters(one)
  match_fosters(other)
  other.click("Give Sorrel 1b to Tule")
  expect moves(one) == ["Sorrel 1a to Bulrush on Mar 12"]
  one.click("Accept")
  expect moves(other) == [] and left_over_eggs(other) == ["Willow 1b", "Juniper 2a"]
  expect other.texts(css("tbody td:nth-child(4)"))[..4]
    == ["Sedge", "Incubator A", "Bulrush", "Tule"]
}

// Each pair has finished, and its two eggs of February 20 have been in an incubator since the 25th.
// The fosters are like the example's Bulrush, and hold two each.
fn with_pairs(pairs: Size, fosters: Size) -> Season {
  var season = Season { species: whooping_crane }
  season.incubators[1] = Incubator { name: "Incubator A", room: 999 }
  for pair in 1..=pairs {
    laying = Laying { eggs: List.filled(2, LaidEgg { laid: day("2027-02-20") }) }
    season.pairs[pair] = Pair { name: "Pair {pair}", layings: [laying], is_finished: true }
    for number in 0..2 {
      season.journeys[EggId { pair, clutch: 0, number }] = Journey {
        days: List.filled(5, :parents),
        afterward: :incubator(1),
      }
    }
  }

  bulrush = example().foster(4)
  for id in 1..=fosters {
    season.fosters[id] = Foster { ..bulrush, name: "Foster {id}", room: 2 }
  }

  season
}

test "with nothing to propose, it says why" {
  tab = open_season(with_pairs(0, 1))
  match_fosters(tab)
  expect reason(tab)[0].starts_with("No egg takes part.")
  expect peaks(tab) == ["0 before", "0 after"]

  store_season(tab, with_pairs(1, 0))
  expect reason(tab) == ["The season has no foster pairs."]

  var season = with_pairs(1, 1)
  if edit season.fosters.get(1) is some(foster) { foster.gives_up_after = 30 }
  store_season(tab, season)
  expect reason(tab) == ["No foster pair is ready for any egg that takes part."]
  expect left_over(tab)
    == ["Pair 1 1a No foster pair is ready for it.", "Pair 1 1b No foster pair is ready for it."]
}

test "ties go by the calendar's order, among two hundred eggs and sixty pairs" {
  set_time_limit(120s)
  tab = open_season(with_pairs(100, 60))
  match_fosters(tab)
  names = List.filled_by(200, egg => "Pair {egg / 2 + 1} {["1a", "1b"][egg % 2]}")
  expect moves(tab) == List.filled_by(120, egg => "{names[egg]} to Foster {egg / 2 + 1} on Mar 18")
  expect left_over_eggs(tab) == names[120..]
}
