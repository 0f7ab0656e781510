import test_tabs { css }
import ../driving { click_farm, open_still }

with test_tabs

test "an address brings back the same farm, with the same lives" {
  tab = open_still("/")
  tab.press_in("The comma", "left")
  click_farm(tab, 20)
  tab.press_in("The comma", "left")
  tab.click("Watch its forty years")
  expect tab.address() == "/?copy=21&view=film&moved=7.Ann_21.Mary"
  lives = tab.texts(css(".program li"))
  tab.reload()
  expect tab.texts(css(".program li")) == lives and tab.is_visible("Put back 2 commas")
}

test "a mangled address opens the orchard as the clerks left it" {
  tab = open_still("/?copy=100001&view=x&moved=0.Ann_7.Rose_99999999999999999999.Lee")
  expect tab.address() == "/?copy=7&view=orchard"
}
