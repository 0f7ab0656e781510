import test_tabs { BrowserTab, css, wait }
import ../driving { canvas, click_farm, open_still }

with test_tabs

test "a press on the ringed speck, when it's 8 pixels wide, starts its film" {
  tab = open_still("/?copy=40000")
  tab.resize(600, 900)
  wait(50ms)

  // The buttons zoom about the chosen farm, so it stays where it was.
  tab.click("Zoom in")
  tab.click("Zoom in")
  click_farm(tab, 39_999)
  expect tab.texts(css(".paper h2")) == ["Copy No. 40,000"] and tab.is_visible("Pause")
}
