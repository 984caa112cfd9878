import test_tabs { css }
import ../driver { open_page, select, spell_tips }

with test_tabs

test "the owner's case 4: stepping past the next spell's place leaves that spell alone" {
  tab = open_page()
  select(tab, "Willow 1a", 0)
  tab.focus("Place from Feb 7")
  for key in ["down", "down", "tab"] { tab.press(key) }
  expect spell_tips(tab, "Willow 1a")
    == ["Incubator B, Feb 7 – Feb 16", "Incubator A, Feb 17 – Mar 4", "Sedge, Mar 5 – Mar 11"]
  expect tab.is_focused("Place from Feb 17")
}
