import test_tabs { wait }
import ../driving { news_line, open_still, reading_shown }

with test_tabs

// Copy 6 is the foot of the middle tree in the third row. Behind it are 12 and 20, and beside it
// is 7.
test "lamps change in a copy and its descendants alone, and change back" {
  set_time_limit(120s)
  tab = open_still("/")
  watched = [6, 12, 20, 7, 2]
  expect watched.map(id => reading_shown(tab, id))
    == ["silver", "silver", "silver", "silver", "silver"]
  tab.press_in("The comma", "left")
  expect watched.map(id => reading_shown(tab, id)) == ["blue", "blue", "blue", "silver", "silver"]
  expect tab.is_visible("The lamps changed in 36,000 houses.")
  expect tab.is_visible("Put back 1 comma")
  tab.press_in("The comma", "right")
  expect watched.all(id => reading_shown(tab, id) == "silver")
  expect not tab.is_visible("Put back 1 comma")
}

test "a change reaches the nearer lamps first" {
  tab = open_still("/", frame_rate: 10)
  tab.set_reduced_motion(false)
  tab.press_in("The comma", "home")
  wait(500ms)
  expect reading_shown(tab, 20) == "silver"
  wait(2s)
  expect reading_shown(tab, 20) == "amber"
}

test "moves that are made while a ripple is still running all show in the end" {
  set_time_limit(120s)
  tab = open_still("/", frame_rate: 5)
  tab.set_reduced_motion(false)
  tab.press_in("The comma", "left")
  wait(400ms)
  tab.click("Copy No. 3")
  tab.press_in("The comma", "left")
  wait(3s)
  expect [0, 2, 6, 20].map(id => reading_shown(tab, id)) == ["silver", "blue", "amber", "amber"]
}

test "the line about the lamps is still there after three seconds, and gone after five" {
  tab = open_still("/?copy=62")
  tab.press_in("The comma", "home")
  expect tab.is_visible("The lamps changed in 2 houses.")
  wait(3s)
  expect tab.is_visible("The lamps changed in 2 houses.")
  wait(2s)
  expect news_line(tab) == ""
}
