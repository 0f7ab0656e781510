import test_tabs { css }
import ../driving { come_back, open_still, pear_count, sentence }

with test_tabs

test "a right click on the sentence moves nothing, and a left click moves the comma there" {
  set_time_limit(120s)
  tab = open_still("/")
  tab.right_click("The comma")
  expect sentence(tab) == "Mary Ann Lee, and Rose" and tab.stored_keys(:local).is_empty()
  tab.click("The comma")
  expect sentence(tab) == "Mary Ann, Lee and Rose"
}

test "a second finger neither moves the comma nor lets it go" {
  set_time_limit(120s)
  tab = open_still("/")
  tab.finger_down("The comma", 205.0, 30.0)
  tab.finger_down("The comma", 110.0, 30.0, finger: 2)
  tab.finger_move("The comma", 20.0, 30.0, finger: 2)
  tab.finger_up(finger: 2)
  expect sentence(tab) == "Mary Ann, Lee and Rose" and tab.stored_keys(:local).is_empty()
  tab.finger_up()
  expect pear_count(come_back(tab)) == "46,162"
}

test "after another change during a drag, the drag goes on from where that left the comma" {
  set_time_limit(120s)
  (control, left, remembered) = each<(Text, Text, Text?)>(
    (css(".put-back"), "Mary Ann Lee, and Rose", none),
    (css(".reading-after_mary .outlook button"), "Mary, Ann Lee and Rose", "7.Mary"),
  )
  tab = open_still("/?sheet=open")
  tab.point_at("The comma", 205.0, 30.0)
  tab.pointer_down()
  tab.press_in(control, "enter")
  expect sentence(tab) == left
  tab.point_at("The comma", 200.0, 30.0)
  expect sentence(tab) == "Mary Ann, Lee and Rose"
  tab.press_in("The comma", "escape")
  expect sentence(tab) == left and tab.stored(:local, "and-rose.moved") == remembered
}

test "the comma is drawn under the pointer until it's let go, or its copy leaves the desk" {
  set_time_limit(120s)
  tab = open_still("/")
  at_rest = tab.bounding_box(css(".comma")).x
  tab.point_at("The comma", 290.0, 30.0)
  tab.pointer_down()
  held = tab.bounding_box(css(".comma")).x
  tab.point_at("The comma", 310.0, 30.0)
  expect (tab.bounding_box(css(".comma")).x - held - 20.0).abs() < 0.1
  expect tab.count(css(".dragging")) == 1
  if each(true, false) { tab.pointer_up() } else { tab.press_in("Copy No. 3", "enter") }
  tab.point_at("The comma", 110.0, 30.0)
  expect tab.bounding_box(css(".comma")).x == at_rest and tab.count(css(".dragging")) == 0
}
