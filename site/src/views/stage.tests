import test_tabs { css, wait }
import ../driving { canvas, click_farm, copy_title, open_still }
import ../vector { Vector }

with test_tabs

test "a press on the ringed speck, when it's 8 pixels wide, starts its film" {
  tab = open_still("/?copy=40000")
  tab.resize(600, 900)
  wait(50ms)

  // The buttons zoom about the chosen farm, so it stays where it was.
  tab.click("Zoom in")
  tab.click("Zoom in")
  click_farm(tab, 39_999)
  expect copy_title(tab) == "Copy No. 40,000" and tab.is_visible("Pause")
}

test "a double click on the empty sky picks nothing, and + goes by way of the farms to a film" {
  set_time_limit(120s)
  tab = open_still("/", frame_rate: 4)
  tab.point_at(canvas(), 5.0, 5.0)
  tab.double_click(canvas())
  expect tab.address() == "/?copy=7&view=orchard"
  for hint in [
    "Pick any speck to read its copy.",
    "Pick any speck to read its copy.",
    "A pink lamp is Rose’s, or a guest’s.",
  ] {
    wait(1s)
    tab.click("Zoom in")
    expect tab.texts(css(".hint"))[0].starts_with(hint)
  }

  wait(1s)
  tab.click("Zoom in")
  expect tab.address() == "/?copy=7&view=film" and tab.is_visible("Pause")
}

test "a second click on a farm starts its film, and Escape leaves it" {
  tab = open_still("/")
  click_farm(tab, 20)
  expect not tab.is_visible("Pause")
  click_farm(tab, 20)
  expect tab.texts(css(".program h2")) == ["Forty years at farm No. 21"]
  tab.press("escape")
  expect not tab.is_visible("Pause")
}

test "the wheel zooms into a film, and out of it again" {
  tab = open_still("/")
  for _ in 0..16 { tab.scroll_by(canvas(), 0.0, -300.0) }
  expect tab.is_visible("Pause")
  tab.scroll_by(canvas(), 0.0, 300.0)
  expect not tab.is_visible("Pause") and tab.is_visible("The pear tree survived")
}

test "the buttons and the keys zoom, and Enter chooses the farm in the middle" {
  tab = open_still("/")
  expect tab.is_disabled("Zoom out")
  tab.click("Zoom in")
  expect tab.is_enabled("Zoom out")
  tab.press_in(canvas(), "0")
  expect tab.is_disabled("Zoom out")
  tab.press_in(canvas(), "enter")
  expect copy_title(tab) != "Copy No. 7"
}

test "on a phone the page fits, a pinch zooms, and a film comes into view" {
  tab = open_still("/")
  tab.resize(360, 740)
  expect not tab.overflows_horizontally(css("html"))
  thumb = Vector(160.0, 150.0)
  (gap, wider_gap) = (40.0, 160.0)
  tab.finger_down(canvas(), thumb.x, thumb.y)
  tab.finger_down(canvas(), thumb.x + gap, thumb.y, finger: 2)
  tab.finger_move(canvas(), thumb.x + wider_gap, thumb.y, finger: 2)
  tab.cancel_touch()
  expect tab.is_enabled("Zoom out") and copy_title(tab) == "Copy No. 7"
  tab.click("Watch one")
  expect tab.bounding_box(canvas()).y > -1.0 and not tab.overflows_horizontally(css("html"))
}
