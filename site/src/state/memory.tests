import test_tabs { BrowserTab, css, open_tab, role, wait }
import ../driving {
  after_one_move, come_back, copy_title, news_line, open_still, pear_count, reading_counts,
  sentence,
}
import ../rules/will { Comma }

with test_tabs

fn desk(tab: BrowserTab) -> Text { "{copy_title(tab)}: {sentence(tab)}" }

test "a moved comma comes back, and comes back again" {
  set_time_limit(120s)
  var tab = after_one_move()
  for visit in 1..=2 {
    if visit == 2 { tab = come_back(tab) }
    expect desk(tab) == "Copy No. 7: Mary Ann, Lee and Rose"
    expect pear_count(tab) == "46,162" and tab.is_visible("Put back 1 comma")
    expect news_line(tab) == "Your moved comma is where you left it."
    expect tab.address() == "/?copy=7&view=orchard&moved=7.Ann"
  }
}

test "two moves in one line come back, and the filter and the sheet don't" {
  set_time_limit(120s)
  tab = open_still("/?copy=21")
  tab.press_in("The comma", "left")
  tab.click("Copy No. 7")
  tab.press_in("The comma", "left")
  tab.click("The great scheme paid")
  tab.click("Its three lives")
  later = come_back(tab)
  expect later.is_visible("Zoom in") and not later.is_checked("The great scheme paid")
  expect reading_counts(later) == ["19,371", "27,470", "53,159"] and pear_count(later) == "46,040"
  expect news_line(later) == "Your 2 moved commas are where you left them."
}

test "a comma that's put back, by the button or by hand, leaves nothing to bring back" {
  set_time_limit(120s)
  tab = after_one_move()
  if each(true, false) { tab.click("Put back 1 comma") } else { tab.press_in("The comma", "right") }
  later = come_back(tab)
  expect pear_count(later) == "44,484" and later.count(css(".put-back")) == 0
  expect news_line(later) == "" and later.stored_keys(:local).is_empty()
}

test "an address's moves are made alone, and looking around there leaves mine remembered" {
  set_time_limit(120s)
  tab = after_one_move()
  tab.visit("/?copy=26&moved=26.Mary")
  expect pear_count(tab) == "44,710" and tab.is_visible("Put back 1 comma")
  expect news_line(tab) == "The lamps changed in 3,999 houses."

  // Neither of these moves the comma, which is already after Mary.
  tab.click(css(".comma"))
  tab.press_in("The comma", "left")

  tab.click("Watch its forty years")
  tab.click("Its three lives")
  tab.click("Close")
  expect pear_count(come_back(tab)) == "46,162"
}

test "a change at an address that has moves is remembered with them, in place of mine" {
  set_time_limit(120s)
  tab = after_one_move()
  tab.visit("/?copy=26&moved=26.Mary")
  tab.press_in("The comma", "right")
  later = come_back(tab)
  expect desk(later) == "Copy No. 7: Mary Ann Lee, and Rose" and pear_count(later) == "44,805"
}

test "an open tab doesn't follow another, and the last change is remembered" {
  set_time_limit(120s)
  first = open_still("/")
  second = open_still("/")
  first.press_in("The comma", "left")
  expect pear_count(second) == "44,484"
  second.click("Its three lives")
  second.click(css(".reading-after_mary button", text: "Move the comma here"))
  expect pear_count(second) == "46,111" and pear_count(first) == "46,162"
  expect pear_count(come_back(first)) == "46,111"
}

test "my commas come back under whatever else an address names, unless it has a copy or a move" {
  set_time_limit(120s)
  tab = after_one_move()
  tab.visit("/?view=film&sheet=open")
  expect tab.address() == "/?copy=7&view=film&sheet=open&moved=7.Ann"
  expect desk(tab) == "Copy No. 7: Mary Ann, Lee and Rose"
  tab.visit("/?moved=7.Rose")
  expect pear_count(tab) == "46,162"

  // This is a move, though the clerks left that comma there too.
  tab.visit("/?moved=7.Lee")
  expect pear_count(tab) == "44,484" and news_line(tab) == ""
}

test "an address that names a copy shows the clerks' commas, and leaves mine remembered" {
  set_time_limit(120s)
  tab = after_one_move()
  tab.visit("/?copy=21&view=film")
  expect desk(tab) == "Copy No. 21: Mary Ann Lee, and Rose" and tab.count(css(".put-back")) == 0
  expect news_line(tab) == "" and tab.address() == "/?copy=21&view=film"
  for address in ["/", "/?sheet=open", "/?copy=100001"] {
    tab.visit(address)
    expect pear_count(tab) == "46,162"
  }
}

test "a reload shows a tab's own commas, whatever another tab has moved" {
  set_time_limit(120s)
  first = open_still("/")
  second = open_still("/")
  first.press_in("The comma", "left")
  second.reload()
  first.reload()
  expect pear_count(second) == "44,484" and pear_count(first) == "46,162"
}

test "no animation changes what's remembered, at an address or when I come back" {
  set_time_limit(240s)
  var tab = after_one_move()
  for (address, count) in [("/?copy=7&view=orchard", "44,484"), ("/", "46,162"), ("/", "46,162")] {
    tab.close()
    tab = open_tab(address)
    tab.set_frame_rate(2)
    wait(10s)
    expect pear_count(tab) == count
  }
}

fn expect_no_error(tab: BrowserTab) {
  expect tab.count(role(:alert)) == 0 and tab.browser_messages().is_empty()
}

test "with the storage full, a move is made as usual, and isn't remembered" {
  set_time_limit(120s)
  tab = open_still("/")
  tab.set_storage_full(true)
  tab.press_in("The comma", "left")
  expect pear_count(tab) == "46,162" and news_line(tab) == "The lamps changed in 36,000 houses."
  expect_no_error(tab)
  expect pear_count(come_back(tab)) == "44,484"
}

test "after a change that couldn't be kept, the earlier commas don't come back in its place" {
  set_time_limit(120s)
  tab = after_one_move()
  tab.set_storage_full(true)
  tab.click("Copy No. 3")
  tab.press_in("The comma", "left")
  later = come_back(tab)
  expect pear_count(later) == "44,484" and news_line(later) == ""
}

test "nonsense brings nothing back, and is left alone until the next change replaces it" {
  set_time_limit(240s)
  nonsense = each("\{nonsense", "7.Ann_100001.Mary")
  tab = open_still("/")
  tab.press_in("The comma", "left")
  tab.store(:local, storage_key, nonsense)
  later = come_back(tab)
  expect pear_count(later) == "44,484" and news_line(later) == ""
  expect later.stored(:local, storage_key) == nonsense
  expect_no_error(later)
  later.press_in("The comma", "home")
  expect pear_count(come_back(later)) == "46,111"
}

// The widths include both sides of each change of layout.
test "the line about my commas is clear of Put back, and of the sheet's columns, at any width" {
  set_time_limit(240s)
  tab = open_still("/")
  moves = List.filled_by(100, turn => Move { id: 9 * turn, to: Comma.all[turn % 3] })
  tab.store(:local, storage_key, link.write_moves(moves))
  tab.visit(each("/", "/?sheet=open"))
  expect tab.is_visible("Put back 72 commas")
  expect news_line(tab) == "Your 72 moved commas are where you left them."
  for width in [280, 320, 544, 545, 624, 625, 1280] {
    tab.resize(width, 700)
    line = tab.bounding_box(css(".news"))
    expect not tab.bounding_boxes(css(".put-back, .sentences th")).any(box => box.overlaps(line))
  }
}
