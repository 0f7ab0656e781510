// The comma's keys. Its drags are in state/drag.tests.
import test_tabs
import ../driving { come_back, open_still, pear_count, sentence }

with test_tabs

test "Down and Up move the comma as Left and Right do" {
  set_time_limit(120s)
  tab = open_still("/")
  tab.focus("The comma")
  for (key, shown) in [
    ("down", "Mary Ann, Lee and Rose"),
    ("down", "Mary, Ann Lee and Rose"),
    ("up", "Mary Ann, Lee and Rose"),
  ] {
    tab.press(key)
    expect sentence(tab) == shown
  }

  expect pear_count(come_back(tab)) == "46,162"
}

test "the browser's shortcut for Back doesn't move the comma" {
  tab = open_still("/")
  tab.press_in("The comma", "meta+left")
  expect sentence(tab) == "Mary Ann Lee, and Rose"
}
