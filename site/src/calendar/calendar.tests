import test_tabs { css }
import ../driver { drawn, lane, layings, open_page, site }

with test_tabs

test "an egg's spells are drawn end to end, from laying to the end of its window" {
  tab = open_page()
  egg = lane("Willow 1a")
  expect tab.texts(css("{egg} .spell")) == ["Parents", "Incubator A", "Sedge"]
  expect drawn(tab, "{egg} .spell") == ["Feb 7 – Feb 16", "Feb 17 – Mar 4", "Mar 5 – Mar 11"]
  expect drawn(tab, "{egg} .laying") == ["Feb 7"]
  expect drawn(tab, "{egg} .window") == ["Mar 8 – Mar 11"]
  expect drawn(tab, "{egg} .pen-time") == []
  expect drawn(tab, "{lane("Willow 1b")} .pen-time") == ["Mar 11 – Apr 3"]
}

test "the dates along the top stand over their days" {
  tab = open_page()
  expect tab.texts(css(".month"))[1] == "February 2027"
  expect drawn(tab, ".month")[1] == "Feb 1 – Feb 28"
  expect tab.texts(css(".tick"))[..3] == ["18", "25", "1"]
  expect drawn(tab, ".tick")[..3] == ["Jan 18", "Jan 25", "Feb 1"]
}

test "a removed clutch is followed by a projected one" {
  tab = open_page()
  expect layings(tab, "Willow") == ["laid Feb 7", "laid Feb 10", "expected Mar 3", "expected Mar 6"]
  expect drawn(tab, "[aria-label=Willow] .wait-to-lay") == ["Feb 17 – Mar 2"]
  expect tab.count(css("[aria-label=Willow] .projected")) == 2
}

test "a foster pair's lane has its sitting, its readiness and the days that its nest is used" {
  tab = open_page()
  expect drawn(tab, "{site("Sedge")} .sitting") == ["Feb 9 – Mar 17"]
  expect drawn(tab, "{site("Sedge")} .ready") == ["Mar 2 – Mar 17"]
  expect tab.texts(css("{site("Sedge")} .ready")) == ["Mar 2 – Mar 17"]
  expect drawn(tab, "{site("Sedge")} .held") == ["Mar 5 – Mar 17"]
  expect drawn(tab, "{site("Tule")} .held") == []
}

test "the incubators and pens show their counts, and only days past their room overflow" {
  tab = open_page()
  expect tab.texts(css("{site("Incubator A")} .load")) == ["2", "1", "3", "2", "4", "3", "2", "1"]
  expect drawn(tab, "{site("Incubator A")} .over") == ["Mar 2 – Mar 4"]
  expect drawn(tab, "{site("Incubator B")} .load") == ["Feb 26 – Mar 18", "Mar 19 – Mar 21"]
  expect drawn(tab, "{site("Incubator B")} .over") == []
  expect tab.texts(css("{site("Rearing pens")} .load")) == ["1", "2", "3", "4", "3", "2", "1"]
  expect drawn(tab, "{site("Rearing pens")} .over") == ["Mar 18 – Apr 3"]
}

test "a full incubator is drawn up to its brim" {
  tab = open_page()
  brim = tab.bounding_box(css("{site("Incubator B")} .brim"))
  heights = tab.bounding_boxes(css("{site("Incubator B")} .load")).map(box => box.height)
  expect heights.map(height => (height / brim.height).to_fixed(2)) == ["1.00", "0.50"]
}
