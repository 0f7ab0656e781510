import test_tabs { css }
import ../driving { aim_at, come_back, comma_spot, hold_comma, open_still, pear_count, sentence }
import ../vector { Vector }

with test_tabs

test "a right click on the sentence moves nothing, and a left click moves the comma there" {
  set_time_limit(120s)
  tab = open_still("/")
  tab.right_click("The comma")
  expect sentence(tab) == "Mary Ann Lee, and Rose" and tab.stored_keys(:local).is_empty()
  tab.click("The comma")
  expect sentence(tab) == "Mary Ann, Lee and Rose"
}

// The places are more than 80 pixels apart.
test "the comma goes to the place that's nearest to the pointer, from either side of it" {
  set_time_limit(120s)
  tab = open_still("/?copy=100000")
  hold_comma(tab, :after_ann)
  for pixels in [-40.0, 40.0] {
    for place in Comma.all {
      aim_at(tab, place, off: Vector(pixels, 0.0))
      expect sentence(tab) == place.sentence
    }
  }
}

test "a second finger neither moves the comma nor lets it go" {
  set_time_limit(120s)
  tab = open_still("/")
  hold_comma(tab, :after_ann, pointer: :finger)
  (from, to) = (comma_spot(tab, :after_mary), comma_spot(tab, :after_lee))
  tab.finger_down("The comma", from.x, from.y, finger: 2)
  tab.finger_move("The comma", to.x, to.y, finger: 2)
  tab.finger_up(finger: 2)
  expect sentence(tab) == "Mary Ann, Lee and Rose" and tab.stored_keys(:local).is_empty()
  tab.finger_up()
  expect pear_count(come_back(tab)) == "46,162"
}

test "after another change during a drag, the drag goes on from where that left the comma" {
  set_time_limit(120s)
  (control, left, remembered) = each<(Text, Text, Text?)>(
    (css(".put-back"), "Mary Ann Lee, and Rose", none),
    (css(".reading-after_mary .outlook button"), "Mary, Ann Lee and Rose", "7.Mary"),
  )
  tab = open_still("/?sheet=open")
  hold_comma(tab, :after_ann)
  tab.press_in(control, "enter")
  expect sentence(tab) == left
  aim_at(tab, :after_ann, off: Vector(5.0, 0.0))
  expect sentence(tab) == "Mary Ann, Lee and Rose"
  tab.press_in("The comma", "escape")
  expect sentence(tab) == left and tab.stored(:local, "and-rose.moved") == remembered
}

test "the comma is drawn under the pointer until it's let go, or its copy leaves the desk" {
  set_time_limit(120s)
  tab = open_still("/")
  at_rest = tab.bounding_box(css(".comma")).x
  hold_comma(tab, :after_lee)
  held = tab.bounding_box(css(".comma")).x
  aim_at(tab, :after_lee, off: Vector(20.0, 0.0))
  expect (tab.bounding_box(css(".comma")).x - held - 20.0).abs() < 0.1
  expect tab.count(css(".dragging")) == 1
  if each(true, false) { tab.pointer_up() } else { tab.press_in("Copy No. 3", "enter") }
  aim_at(tab, :after_mary)
  expect tab.bounding_box(css(".comma")).x == at_rest and tab.count(css(".dragging")) == 0
}
