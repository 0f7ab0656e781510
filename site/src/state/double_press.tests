// The second half of a double press never acts on what has taken the first one's place.
import test_tabs { BrowserTab, css, wait }
import ../driving {
  Device, Pointer, canvas, come_back, farm_pixel, film_slider, guest_field, open_sheet, open_still,
  pear_count,
}
import ../vector { Vector }

with test_tabs

// Presses that are this far apart are single ones, even at two frames a second.
const pause = 1100ms

const phone = Device { width: 390, height: 664, pointer: :finger }
const narrow_window = Device { width: 900 }

// At this width, the desk grows for some readings, and the orchard shifts to make room.
const shifting_window = Device { width: 1024, height: 768 }

// Presses whatever is at this spot of the window.
fn press_at(tab: BrowserTab, spot: Vector, pointer: Pointer) {
  y = spot.y - tab.bounding_box(css("html")).y
  match pointer {
    :mouse => {
      tab.point_at(css("html"), spot.x, y)
      tab.pointer_down()
      tab.pointer_up()
    }
    :finger => {
      tab.finger_down(css("html"), spot.x, y)
      tab.finger_up()
    }
  }
}

fn double_press_at(tab: BrowserTab, spot: Vector, pointer: Pointer) {
  press_at(tab, spot, pointer)
  wait(120ms)
  press_at(tab, spot, pointer)
}

fn middle_of(tab: BrowserTab, target: Str) -> Vector {
  box = tab.bounding_box(target)
  Vector(box.x + box.width / 2.0, box.y + box.height / 2.0)
}

// Scrolls until the target's middle is this far from the top of the window, or as near as it goes.
fn scroll_to(tab: BrowserTab, target: Str, height: F64) {
  tab.hover(target)
  tab.scroll_by(target, 0.0, middle_of(tab, target).y - height)
}

fn card_for_1893() -> Text { css(".lives button", showing: "who keeps house for a judge") }

test "on a phone, a double tap on a card plays its film and moves no comma" {
  set_time_limit(120s)
  tab = open_still("/", device: phone, frame_rate: 2)
  tab.tap("Its three lives")
  wait(pause)
  scroll_to(tab, card_for_1893(), 476.0)
  spot = middle_of(tab, card_for_1893())
  expect (spot.y - 476.0).abs() < 1.0
  double_press_at(tab, spot, :finger)
  expect tab.address() == "/?copy=7&view=film" and tab.count(css(".put-back")) == 0
  expect tab.has_text(css(".title-card"), "who keeps house for a judge") and tab.is_visible("Pause")
  expect tab.attribute("The comma", "aria-valuetext") == "After Lee: Mary Ann Lee, and Rose"
  expect pear_count(come_back(tab)) == "44,484"
}

test "a double click on Watch its forty years plays the film, and a later click leaves it" {
  set_time_limit(120s)
  tab = open_still("/", frame_rate: 2)
  tab.set_reduced_motion(each(true, false))
  tab.double_click("Watch its forty years")
  wait(2s)
  expect tab.address() == "/?copy=7&view=film" and tab.is_visible("Pause")
  tab.click("See the whole orchard")
  expect tab.address() == "/?copy=7&view=orchard"
}

// What the page shows and remembers, where it's scrolled to, and what has the focus.
fn all_there_is(tab: BrowserTab) -> (Text, List<Text>, F64, List<Text>) {
  (
    tab.screen(),
    tab.stored_keys(:local),
    tab.bounding_box(css("html")).y,
    tab.texts(css(":focus:not(input)")),
  )
}

// Presses the target, and expects that two more presses in that spot change nothing.
fn expect_one_press(tab: BrowserTab, target: Str, pointer: Pointer) {
  wait(pause)
  spot = middle_of(tab, target)
  press_at(tab, spot, pointer)
  after_one = all_there_is(tab)
  for _ in 0..2 {
    press_at(tab, spot, pointer)
    expect (target, spot, all_there_is(tab)) == (target, spot, after_one)
  }
}

// The steps are smaller than the sentence or a button is high, so each of those gets its turn.
test "wherever a card is in the sheet, a double press does what one press does" {
  set_time_limit(240s)
  device = each(phone, narrow_window)
  tab = open_still("/?view=film", device: device, frame_rate: 2)
  for down in 60..430 by 30 {
    tab.press_in("Its three lives", "enter")
    scroll_to(tab, card_for_1893(), tab.bounding_box(css(".lives")).y + F64(down))
    expect_one_press(tab, card_for_1893(), device.pointer)
    expect tab.address() == "/?copy=7&view=film" and tab.is_visible("Pause")
  }
}

test "wherever a line or Watch is in the window, a double press does what one press does" {
  set_time_limit(240s)
  device = each(phone, narrow_window)
  target = each(css("#scene-3 button"), "Watch its forty years")
  tab = open_still("/?view=film", device: device, frame_rate: 2)
  for down in 30..device.height - 20 by 30 {
    if target == "Watch its forty years" { tab.press("escape") }
    scroll_to(tab, target, F64(down))
    expect_one_press(tab, target, device.pointer)
    expect tab.address() == "/?copy=7&view=film" and tab.is_visible("Pause")
  }
}

test "a double press on any other control that goes away does what one press does" {
  set_time_limit(240s)
  device = each(phone, Device {})
  tab = open_still("/?copy=99000&view=film&sheet=open", device: device, frame_rate: 2)
  tab.hover("Close")
  expect_one_press(tab, "Close", device.pointer)
  tab.press_in("Its three lives", "enter")
  for target in [
    css(".reading-after_ann .outlook button"),
    css(".put-back"),
    css(".bead:nth-child(4)"),
    "Back to the orchard",
    "Watch its forty years",
    "See the whole orchard",
  ] {
    tab.hover(target)
    expect_one_press(tab, target, device.pointer)
  }

  tab.type(guest_field, "a")
  for target in [css("[role=option]", showing: "a soldier"), "Clear filters"] {
    tab.hover(target)
    expect_one_press(tab, target, device.pointer)
  }
}

test "a second half comes within half a second and 24 pixels, and any other press counts" {
  set_time_limit(120s)
  tab = open_still("/")
  spot = middle_of(tab, "Watch its forty years")
  for (gap, across, shown) in [
    (490ms, 23.0, "film"),
    (540ms, 0.0, "orchard"),
    (0ms, 25.0, "orchard"),
  ] {
    press_at(tab, spot, :mouse)
    wait(gap)
    press_at(tab, spot + Vector(across, 0.0), :mouse)
    expect tab.address() == "/?copy=7&view={shown}"
    tab.press("escape")
    wait(pause)
  }
}

test "a key counts at once, even after a second half that was stopped" {
  tab = open_still("/")
  tab.click("Watch its forty years")
  tab.pointer_down()
  tab.point_at(css("h1"), 0.0, 0.0)
  tab.press_in("See the whole orchard", "enter")
  expect tab.address() == "/?copy=7&view=orchard"
}

test "a button that stays where it is counts every press" {
  set_time_limit(120s)
  pointer = each(Pointer.mouse, :finger)
  tab = open_still("/", device: Device { pointer }, frame_rate: 2)
  double_press_at(tab, middle_of(tab, "The pear tree survived"), pointer)
  expect not tab.is_checked("The pear tree survived")
  double_press_at(tab, middle_of(tab, "Zoom in"), pointer)
  press_at(tab, middle_of(tab, "Zoom out"), pointer)
  expect tab.is_enabled("Zoom out")
  press_at(tab, middle_of(tab, "Zoom out"), pointer)
  expect tab.is_disabled("Zoom out")
  for _ in 0..2 { double_press_at(tab, middle_of(tab, css(".next")), pointer) }
  double_press_at(tab, middle_of(tab, "Pause"), pointer)
  expect tab.address() == "/?copy=11&view=film" and tab.is_visible("Pause")
}

test "quick presses on neighbors that haven't moved all count" {
  tab = open_still("/?copy=21")
  for number in [13, 7, 3, 1] {
    // Each press is less than a bead's 24 pixels from the last.
    tab.point_at("Copy No. {number}", 16.0 - F64(number), 12.0)
    tab.pointer_down()
    tab.pointer_up()
    expect tab.address() == "/?copy={number}&view=orchard"
  }
}

// The end of the film's slider takes the place of that edge.
test "pressing on at the edge of + starts a film, and doesn't skip it" {
  set_time_limit(120s)
  pointer = each(Pointer.mouse, :finger)
  tab = open_still("/", device: Device { pointer }, frame_rate: 2)
  edge = middle_of(tab, "Zoom in") - Vector(14.0, 0.0)
  for _ in 0..8 { press_at(tab, edge, pointer) }
  expect tab.value(film_slider) == "0" and tab.is_visible("Pause")
}

test "a double click plays the farm that it first picked, though the orchard shifts" {
  set_time_limit(120s)
  tab = open_still("/", device: shifting_window, frame_rate: 2)
  double_press_at(tab, Vector(480.0, 130.0), :mouse)
  expect tab.address() == "/?copy=73510&view=film" and tab.is_visible("Pause")
}

// Fills the frame with amber farms, and puts a silver copy on the desk, which makes that its
// lowest.
fn show_farms(tab: BrowserTab) {
  tab.visit("/?copy=72818")
  tab.set_frame_rate(2)
  wait(pause)
  for control in ["Zoom in", "Zoom in", "Copy No. 1"] { tab.press_in(control, "enter") }
  wait(pause)
}

// The lower spots are where the desk, the zoom buttons or a film's controls may arrive.
test "wherever its second half lands, a double press on a farm plays that farm from its start" {
  set_time_limit(240s)
  device = each(shifting_window, Device { ..shifting_window, pointer: :finger }, phone)
  tab = open_still("/", device: device, frame_rate: 2)
  for (across, up, slip, is_picked_before) in [
    (0.6, 150.0, 15.0, false),
    (0.5, 5.0, 0.0, false),
    (0.86, 58.0, 0.0, false),
    (0.1, 28.0, 0.0, false),
    (0.5, 28.0, 4.0, false),
    (0.5, 28.0, 0.0, true),
  ] {
    show_farms(tab)
    box = tab.bounding_box(canvas())
    spot = Vector(box.x + across * box.width, box.y + box.height - up)
    if is_picked_before {
      press_at(tab, spot, device.pointer)
      wait(pause)
    }

    press_at(tab, spot, device.pointer)
    picked = tab.address()
    press_at(tab, spot + Vector(slip, 0.0), device.pointer)
    expect (spot, tab.address()) == (spot, picked.replace("orchard", "film"))
    expect tab.value(film_slider) == "0" and tab.is_visible("Pause")
  }
}

test "a drag that begins just after a farm is picked moves the orchard, and plays nothing" {
  set_time_limit(120s)
  tab = open_still("/", frame_rate: 2)
  show_farms(tab)
  before = tab.color_at(canvas(), 300.0, 300.0)
  on_a_farm = Vector(900.0, 400.0)
  press_at(tab, on_a_farm, :mouse)
  picked = tab.address()
  tab.pointer_down()
  far_away = on_a_farm + Vector(300.0, 200.0)
  tab.point_at(css("html"), far_away.x, far_away.y)
  tab.pointer_up()
  expect tab.address() == picked and picked != "/?copy=1&view=orchard"
  expect tab.color_at(canvas(), 300.0, 300.0) != before
}

test "a double click on a film's picture pauses it once, and a later one plays it" {
  set_time_limit(120s)
  tab = open_still("/?copy=7&view=film", frame_rate: 4)
  tab.double_click(canvas())
  expect tab.is_visible("Play")
  wait(2s)
  tab.double_click(canvas())
  expect tab.is_visible("Pause")
}

test "a double click on a card leaves its film playing" {
  tab = open_sheet("/")
  tab.double_click(css(".lives button", showing: "The will is read"))
  expect tab.is_visible("Pause")
}

fn double_click_farm(tab: BrowserTab, id: Int) {
  pixel = farm_pixel(tab, id)
  tab.point_at(canvas(), pixel.x, pixel.y)
  tab.double_click(canvas())
}

test "a double click on the chosen farm plays its film, even with reduced motion" {
  tab = open_still("/")
  double_click_farm(tab, 6)
  expect tab.is_visible("Pause")
}

test "a double click plays any farm's film, with or without a flight, and a later click pauses it" {
  set_time_limit(120s)
  tab = open_still("/")
  for is_reduced in [true, false] {
    for id in [6, 20] {
      tab.visit("/")
      tab.set_frame_rate(2)
      wait(4s)
      tab.set_reduced_motion(is_reduced)
      double_click_farm(tab, id)
      wait(4s)
      expect tab.address() == "/?copy={id + 1}&view=film" and tab.is_visible("Pause")
      tab.click(canvas())
      expect tab.is_visible("Play")
    }
  }
}
