import test_tabs { open_tab, wait }
import ../driving { color_shown, farm_pixel }
import ../vector { Vector }

with test_tabs

test "the orchard comes into leaf as the page opens" {
  tab = open_tab("/")
  tab.set_frame_rate(4)
  wait(300ms)
  crown = farm_pixel(tab, 20) - Vector(25.0, 75.0)
  samples = List.filled_by(8, step => crown + Vector(F64(step), 0.0))
  expect samples.all(pixel => color_shown(tab, pixel) == "dark")
  wait(4s)
  expect samples.any(pixel => color_shown(tab, pixel) != "dark")
}
