// The second half of a double press never acts on what has taken the first one's place.
import test_tabs { BrowserTab, css, open_blank_tab, wait }
import ../driving { come_back, open_still, pear_count }
import ../vector { Vector }

with test_tabs

type Pointer = mouse | finger

fn open_window(address: Str, width: Int, height: Int, pointer: Pointer) -> BrowserTab {
  tab = open_blank_tab()
  if pointer == :finger { tab.add_touch_screen() }
  tab.set_reduced_motion(true)
  tab.resize(width, height)
  tab.visit(address)
  tab.set_frame_rate(2)
  wait(1s)
  tab
}

// Presses whatever is at this spot of the window.
fn press_at(tab: BrowserTab, spot: Vector, pointer: Pointer) {
  y = spot.y - tab.bounding_box(css("html")).y
  match pointer {
    :mouse => {
      tab.point_at(css("html"), spot.x, y)
      tab.pointer_down()
      tab.pointer_up()
    }
    :finger => {
      tab.finger_down(css("html"), spot.x, y)
      tab.finger_up()
    }
  }
}

fn double_press_at(tab: BrowserTab, spot: Vector, pointer: Pointer) {
  press_at(tab, spot, pointer)
  wait(120ms)
  press_at(tab, spot, pointer)
}

fn middle_of(tab: BrowserTab, target: Str) -> Vector {
  box = tab.bounding_box(target)
  Vector(box.x + box.width / 2.0, box.y + box.height / 2.0)
}

// Scrolls until the target's middle is this far from the top of the window, or as near as it goes.
fn scroll_to(tab: BrowserTab, target: Str, height: F64) {
  tab.hover(target)
  tab.scroll_by(target, 0.0, middle_of(tab, target).y - height)
}

fn card_for_1893() -> Text { css(".lives button", showing: "who keeps house for a judge") }

test "on a phone, a double tap on a card plays its film and moves no comma" {
  set_time_limit(120s)
  tab = open_window("/", 390, 664, :finger)
  tab.tap("Its three lives")
  wait(1s)
  scroll_to(tab, card_for_1893(), 476.0)
  spot = middle_of(tab, card_for_1893())
  expect (spot.y - 476.0).abs() < 1.0
  double_press_at(tab, spot, :finger)
  expect tab.address() == "/?copy=7&view=film" and tab.count(css(".put-back")) == 0
  expect tab.has_text(css(".title-card"), "who keeps house for a judge") and tab.is_visible("Pause")
  expect tab.attribute("The comma", "aria-valuetext") == "After Lee: Mary Ann Lee, and Rose"
  expect pear_count(come_back(tab)) == "44,484"
}

test "a double click on Watch its forty years plays the film, and a later click leaves it" {
  set_time_limit(120s)
  tab = open_still("/")
  tab.set_frame_rate(2)
  tab.set_reduced_motion(each(true, false))
  tab.double_click("Watch its forty years")
  wait(2s)
  expect tab.address() == "/?copy=7&view=film" and tab.is_visible("Pause")
  tab.click("See the whole orchard")
  expect tab.address() == "/?copy=7&view=orchard"
}

// What the page shows and remembers, where it's scrolled to, and what has the focus.
fn all_there_is(tab: BrowserTab) -> (Text, List<Text>, F64, List<Text>) {
  (tab.screen(), tab.stored_keys(:local), tab.bounding_box(css("html")).y, tab.texts(css(":focus")))
}

// Presses the target, and expects that two more presses in that spot change nothing.
fn expect_one_press(tab: BrowserTab, target: Str, pointer: Pointer) {
  wait(1s)
  spot = middle_of(tab, target)
  press_at(tab, spot, pointer)
  after_one = all_there_is(tab)
  for _ in 0..2 {
    press_at(tab, spot, pointer)
    expect (target, spot, all_there_is(tab)) == (target, spot, after_one)
  }

  wait(1s)
}

// The steps are smaller than the sentence or a button is high, so each of those gets its turn.
test "wherever a card is in the sheet, a double press does what one press does" {
  set_time_limit(240s)
  (width, height, pointer) = each((390, 664, Pointer.finger), (900, 800, :mouse))
  tab = open_window("/?view=film", width, height, pointer)
  for down in 60..430 by 30 {
    tab.click("Its three lives")
    scroll_to(tab, card_for_1893(), tab.bounding_box(css(".lives")).y + F64(down))
    expect_one_press(tab, card_for_1893(), pointer)
    expect tab.address() == "/?copy=7&view=film" and tab.is_visible("Pause")
  }
}

test "wherever a line or Watch is in the window, a double press does what one press does" {
  set_time_limit(240s)
  (width, height, pointer) = each((390, 664, Pointer.finger), (900, 800, :mouse))
  target = each(css("#scene-3 button"), "Watch its forty years")
  tab = open_window("/?view=film", width, height, pointer)
  for down in 30..height - 20 by 30 {
    if target == "Watch its forty years" { tab.click("Back to the orchard") }
    scroll_to(tab, target, F64(down))
    expect_one_press(tab, target, pointer)
    expect tab.address() == "/?copy=7&view=film" and tab.is_visible("Pause")
  }
}

test "a double press on any other control that goes away does what one press does" {
  set_time_limit(240s)
  (width, height, pointer) = each((390, 664, Pointer.finger), (1280, 800, :mouse))
  tab = open_window("/?copy=99000&view=film&sheet=open", width, height, pointer)
  tab.hover("Close")
  expect_one_press(tab, "Close", pointer)
  tab.click("Its three lives")
  for target in [
    css(".reading-after_ann .outlook button"),
    css(".put-back"),
    css(".bead:nth-child(4)"),
    "Back to the orchard",
    "Watch its forty years",
    "See the whole orchard",
  ] {
    tab.hover(target)
    expect_one_press(tab, target, pointer)
  }

  tab.click("Whom Rose took in")
  for target in [css("[role=option]", showing: "a soldier"), "Clear filters"] {
    tab.hover(target)
    expect_one_press(tab, target, pointer)
  }
}
