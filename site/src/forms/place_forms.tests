import test_tabs { css }
import ../driver { alert, change_field, example, layings, open_page, open_season, select, site }
import ../words

with test_tabs

test "a new foster pair is drawn, and suggested for an egg that it suits" {
  tab = open_page()
  select(tab, "Willow 2a", 10)
  expect tab.is_visible("No foster pair suits this egg from that day.")
  tab.click("Add a foster pair")
  tab.type("Name", " Iris ")
  tab.type("Began sitting", "2027-03-05")
  tab.type("Stops sitting after day", "30")
  tab.click("Save")
  expect tab.texts(css("{site("Iris")} .ready")) == ["Mar 26 – Apr 4"]
  expect tab.texts(css(".suggestions b")) == ["Iris"]
}

test "a foster's form says what's wrong, and stays open until it's right" {
  tab = open_page()
  tab.click("Add a foster pair")
  for (field, wrong, right, message) in [
    ("Name", " ", "Iris", "Enter a name."),
    ("Name", "tule", "Iris", "The name “tule” is already in use."),
    ("Began sitting", "0027-03-05", "2027-03-05", "Enter the year in full."),
    ("Began sitting", "1927-03-05", "2027-03-05", "Enter a year from 1970 to 2199."),
    ("Began sitting", "2072-03-05", "2027-03-05", "Is the year right?"),
    ("Stops sitting after day", "20", "21", "They can’t stop sitting before they’re ready."),
    ("Eggs the nest holds", "0", "2", "Enter a number of eggs from 1 to 20."),
  ] {
    tab.type(field, wrong)
    tab.click("Save")
    expect tab.has_text(css("dialog"), message)
    tab.type(field, right)
  }

  expect tab.count(css(".foster-lane")) == 5
  tab.click("Save")
  expect tab.count(css(".foster-lane")) == 6
}

test "a form that's abandoned changes nothing, and starts afresh" {
  tab = open_page()
  change_field(tab, "Tule", "Name", "Reed")
  tab.press("escape")
  expect tab.is_disabled("Undo")
  tab.click("Edit Sedge")
  expect tab.value("Name") == "Sedge" and alert(tab).is_empty()
}

test "more room ends an overflow" {
  tab = open_page()
  change_field(tab, "Incubator A", "Eggs it holds", "4")
  expect tab.texts(css(".problems b")) == ["Mar 18 – Apr 3"]
  change_field(tab, "Rearing pens", "Chicks they hold in all", "4")
  expect tab.count(css(".problems li")) == 0
}

test "only a place that no egg uses can be deleted" {
  tab = open_page()
  tab.click("Edit Incubator B")
  tab.click("Delete")
  expect tab.is_visible("Sorrel 1a has a spell here. Move it first.")
  tab.click("Cancel")
  select(tab, "Sorrel 1a", 20)
  tab.click("Edit Tule")
  tab.click("Delete")
  expect tab.texts(css(".foster-lane b")) == ["Reed", "Sedge", "Bulrush", "Cattail"]
  expect tab.texts(css(".suggestions b")) == ["Bulrush"]
}

test "a place can't be renamed to the parents or the pens" {
  tab = open_page()
  for (place, name) in [("Incubator A", "parents"), ("Tule", "Rearing pens")] {
    change_field(tab, place, "Name", name)
    expect alert(tab) == "The name “{name}” is already in use."
    tab.click("Cancel")
  }

  expect tab.is_disabled("Undo")
}

test "a place that's already named Parents may keep that name, while it or the season changes" {
  var season = example()
  if edit season.incubators.get(1) is some(incubator) { incubator.name = "Parents" }
  tab = open_season(season)
  tab.reload()
  tab.click("Enter Willow’s next clutch")
  tab.click("Save")
  expect layings(tab, "Willow")[2] == "laid Mar 1"

  for (field, text) in [("Eggs it holds", "5"), ("Name", "Cabinet")] {
    change_field(tab, "Parents", field, text)
  }

  expect tab.texts(css("{site("Cabinet")} small")) == ["holds 5"]
}

test "no form gives a place a name that the page shows for another, however it's typed" {
  opener = each("Add an incubator", "Add a foster pair", "Edit Incubator B", "Edit Cattail")
  season = example()
  names =
    season.places().map(place => words.place_name(season, place)) + [words.site_name(season, :pens)]
  tab = open_page()
  for name in names.filter(it => opener != "Edit {it}") {
    tab.click(opener)
    tab.type("Name", " {name.upper_ascii()} ")
    tab.click("Save")
    expect alert(tab).ends_with("is already in use.")
    tab.click("Cancel")
  }

  expect tab.is_disabled("Undo")
}
