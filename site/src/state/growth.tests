import test_tabs { BrowserTab, open_tab, wait }
import ../driving { color_shown, farm_pixel }
import ../vector { Vector }

with test_tabs

// A few pixels in the crown of one of the furthest trees.
fn crown_shown(tab: BrowserTab) -> List<Text> {
  crown = farm_pixel(tab, 20) - Vector(25.0, 75.0)
  List.filled_by(8, step => color_shown(tab, crown + Vector(F64(step), 0.0)))
}

test "the orchard comes into leaf as the page opens" {
  tab = open_tab("/")
  tab.set_frame_rate(4)
  wait(300ms)
  expect crown_shown(tab).all(color => color == "dark")
  wait(4s)
  expect crown_shown(tab).any(color => color != "dark")
}

test "the orchard comes into leaf under the sheet too, and not when that's closed" {
  tab = open_tab("/?sheet=open")
  tab.set_frame_rate(4)
  wait(4s)
  tab.click("Close")
  wait(300ms)
  expect crown_shown(tab).any(color => color != "dark")
}
