import test_tabs { css, open_blank_tab, wait }
import ./driver { day, drag_cut, open_page, open_season, select }
import ./rules/egg { EggId }
import ./rules/foster { Foster, typical_foster }
import ./rules/journey { Journey }
import ./rules/season { Incubator, LaidEgg, Laying, Pair, Season }
import ./rules/species { Species, whooping_crane }

with test_tabs

test "on a phone, the calendar opens at today and nothing runs off the side" {
  set_time_limit(120s)
  tab = open_blank_tab()
  tab.resize(390, 800)
  tab.visit("/")
  wait(100ms)
  expect 130.0 < tab.bounding_box(css("#today")).x < 390.0
  select(tab, "Sorrel 1b", 12)
  wait(100ms)
  expect tab.bounding_box(css("#chosen-day")).overlaps(tab.bounding_box(css(".calendar-frame")))
  for title in ["Calendar", "Hatching", "Diary"] {
    tab.click(title)
    expect not tab.overflows_horizontally(css("html"))
  }
}

test "the proposal and the marks fit a phone and a small laptop" {
  set_time_limit(120s)
  tab = open_page()
  tab.click("Hatching")
  tab.click("Match fosters")
  for width in [390, 1024] {
    tab.resize(width, 800)
    sheet = tab.bounding_box(css(".hatch-list"))
    for box in tab.bounding_boxes(css(".mark, .proposal :is(button, select)")) {
      expect sheet.x < box.x and box.x + box.width < sheet.x + sheet.width
    }
  }
}

test "random clicking and typing never breaks the page" {
  set_time_limit(120s)
  open_page().run_random_steps(150)
}

// Twelve pairs each lay three clutches of four.
fn large_season() -> Season {
  first_day = day("2027-02-22")
  var season = Season { species: Species { ..whooping_crane, clutch_size: 4 }, pen_room: 40 }
  for id in 0..6 {
    season.incubators[id] = Incubator { name: "Incubator {id}", room: 12 }
  }

  for id in 0..30 {
    season.fosters[id] = Foster {
      ..typical_foster(whooping_crane),
      name: "Foster {id}",
      began_sitting: first_day + id * 3,
    }
  }

  for pair in 0..12 {
    laying = Laying { eggs: [LaidEgg { laid: first_day + pair * 2 }], awaited: 3 }
    season.pairs[pair] = Pair { name: "Pair {pair}", layings: [laying] }
    for egg in 0..12 {
      season.journeys[EggId { pair, clutch: egg / 4, number: egg % 4 }] = Journey {
        days: List.filled(7, :parents),
        afterward: :incubator(pair % 6),
      }
    }
  }

  season
}

test "a season of 144 eggs can be worked on" {
  set_time_limit(120s)
  tab = open_season(large_season())
  expect tab.texts(css(".totals dd")) == ["12", "132", "0", "0"]
  drag_cut(tab, "Pair 0 1d", 9.0, 12.0)
  select(tab, "Pair 0 2a", 20)
  expect tab.is_visible("expected Mar 27 · due Apr 25 – Apr 28")
  tab.click("Hatching")
  expect tab.count(css("tbody tr")) == 25
}
