import test_tabs { css }
import ../driving { click_farm, copy_title, open_still, reading_shown }

with test_tabs

test "the desk counts no descendants, or one, in words" {
  tab = open_still("/?copy=100000")
  expect tab.is_visible("Drag the comma. No copy descends from this one.")
  tab.visit("/?copy=62")
  expect tab.is_visible("Drag the comma. One copy descends from this one.")
}

test "each bead tells how its own copy reads" {
  tab = open_still("/?copy=21&moved=7.Ann_21.Mary")
  expect tab.attribute("Copy No. 3", "data-tip") == "No. 3: “Mary Ann Lee, and Rose”"
  expect tab.attribute("Copy No. 13", "data-tip") == "No. 13: “Mary Ann, Lee and Rose”"
  expect tab.attribute("Copy No. 21", "data-tip") == "No. 21: “Mary, Ann Lee and Rose”"
}

test "a click puts a copy on the desk, and a bead leads back to its source" {
  tab = open_still("/")
  click_farm(tab, 20)
  expect copy_title(tab) == "Copy No. 21"
  expect tab.is_visible("Drag the comma. 3,999 copies descend from this one.")
  expect tab.count(css(".bead")) == 5
  tab.press_in("The comma", "left")
  expect tab.count(css(".bead.reading-after_lee")) == 4
  expect tab.name_of(css(".bead.reading-after_ann")) == "Copy No. 21"
  tab.click("Copy No. 1")
  tab.press_in("The comma", "left")
  expect tab.is_visible("The lamps changed in 100,000 houses.")
  expect reading_shown(tab, 20) == "amber" and reading_shown(tab, 7) == "blue"
  tab.click("Put back 2 commas")
  expect reading_shown(tab, 20) == "silver" and reading_shown(tab, 7) == "silver"
}
