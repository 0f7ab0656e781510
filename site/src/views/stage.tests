import test_tabs { css, wait }
import ../driving { canvas, click_farm, copy_title, open_still }

with test_tabs

test "a press on the ringed speck, when it's 8 pixels wide, starts its film" {
  tab = open_still("/?copy=40000")
  tab.resize(600, 900)
  wait(50ms)

  // The buttons zoom about the chosen farm, so it stays where it was.
  tab.click("Zoom in")
  tab.click("Zoom in")
  click_farm(tab, 39_999)
  expect copy_title(tab) == "Copy No. 40,000" and tab.is_visible("Pause")
}

test "a double click on the empty sky picks nothing, and + goes by way of the farms to a film" {
  set_time_limit(120s)
  tab = open_still("/", frame_rate: 4)
  tab.point_at(canvas(), 5.0, 5.0)
  tab.double_click(canvas())
  expect tab.address() == "/?copy=7&view=orchard"
  for hint in [
    "Pick any speck to read its copy.",
    "Pick any speck to read its copy.",
    "A pink lamp is Rose’s, or a guest’s.",
  ] {
    wait(1s)
    tab.click("Zoom in")
    expect tab.texts(css(".hint"))[0].starts_with(hint)
  }

  wait(1s)
  tab.click("Zoom in")
  expect tab.address() == "/?copy=7&view=film" and tab.is_visible("Pause")
}
