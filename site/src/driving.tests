// What the page tests share.
import test_tabs { BrowserTab, TestColor, css, open_blank_tab, wait }
import ./orchard/camera { Camera }
import ./orchard/planting
import ./rules/will { Comma }
import ./vector { Vector }

pub const guest_field = "Whom Rose took in"
pub const film_slider = "The forty years"
pub const remembered_key = "and-rose.moved"

pub fn canvas() -> Text { css(".stage > canvas") }

pub type Pointer = mouse | finger
pub data Device { width: Int = 1280, height: Int = 800, pointer: Pointer = :mouse }

// Opens the page with its animations turned off, so that each step's result shows at once. A film
// still plays, and a low `frame_rate` makes that cheap to wait through.
pub fn open_still(address: Str, device: Device = Device {}, frame_rate: Int? = none) -> BrowserTab {
  tab = open_blank_tab()
  if device.pointer == :finger { tab.add_touch_screen() }
  tab.resize(device.width, device.height)
  tab.set_reduced_motion(true)
  tab.visit(address)
  wait(50ms)
  if frame_rate is some(rate) { tab.set_frame_rate(rate) }
  tab
}

pub fn come_back(tab: BrowserTab) -> BrowserTab {
  tab.close()
  open_still("/")
}

// A tab that has come back after No. 7's comma was moved to after Ann.
pub fn after_one_move() -> BrowserTab {
  tab = open_still("/")
  tab.press_in("The comma", "left")
  come_back(tab)
}

pub fn open_sheet(address: Str) -> BrowserTab {
  tab = open_still(address)
  tab.click("Its three lives")
  tab
}

pub fn copy_title(tab: BrowserTab) -> Text { only_text(tab, ".paper h2") }
pub fn sentence(tab: BrowserTab) -> Text { only_text(tab, ".sentence").replace(" ,", ",") }
pub fn heirs(tab: BrowserTab) -> List<Text> { tab.texts(css(".heirs span")) }
pub fn news_line(tab: BrowserTab) -> Text { tab.texts(css(".news")).join("") }
pub fn program(tab: BrowserTab) -> List<Text> { tab.texts(css(".program li span")) }
pub fn farms_found(tab: BrowserTab) -> Text { only_text(tab, ".found b") }

// The numbers beside the three readings, and then beside the four choices about what happened.
pub fn choice_counts(tab: BrowserTab) -> List<Text> { tab.texts(css(".choice .count")) }
pub fn reading_counts(tab: BrowserTab) -> List<Text> { choice_counts(tab)[..3] }
pub fn story_counts(tab: BrowserTab) -> List<Text> { choice_counts(tab)[3..] }
pub fn pear_count(tab: BrowserTab) -> Text { story_counts(tab)[0] }

// The guests in the search's list, and the numbers beside them.
pub fn guests_offered(tab: BrowserTab) -> List<Text> { tab.texts(css(".guest > span")) }
pub fn guest_counts(tab: BrowserTab) -> List<Text> { tab.texts(css("[role=option] .count")) }

fn only_text(tab: BrowserTab, selector: Str) -> Text {
  [text] = tab.texts(css(selector)) else panic("the page shows just one {selector}")
  text
}

// Where one of the comma's places is, from the sentence's corner.
pub fn comma_spot(tab: BrowserTab, place: Comma) -> Vector {
  line = tab.bounding_box("The comma")
  gap = tab.bounding_box(css("#place-{place.name}"))
  Vector(gap.x + gap.width / 2.0 - line.x, line.height / 2.0)
}

// Goes down on the sentence at this place, and stays down.
pub fn hold_comma(tab: BrowserTab, place: Comma, pointer: Pointer = :mouse) {
  spot = comma_spot(tab, place)
  match pointer {
    :mouse => {
      tab.point_at("The comma", spot.x, spot.y)
      tab.pointer_down()
    }
    :finger => tab.finger_down("The comma", spot.x, spot.y)
  }
}

// Moves the pointer to this place, or to a spot that's `off` it by so many pixels.
pub fn aim_at(tab: BrowserTab, place: Comma, pointer: Pointer = :mouse, off: Vector = Vector {}) {
  spot = comma_spot(tab, place) + off
  match pointer {
    :mouse => tab.point_at("The comma", spot.x, spot.y)
    :finger => tab.finger_move("The comma", spot.x, spot.y)
  }
}

pub fn frame(tab: BrowserTab) -> Vector {
  box = tab.bounding_box(canvas())
  Vector(box.width, box.height)
}

// Where a farm is on the canvas, while the whole orchard is in view.
pub fn farm_pixel(tab: BrowserTab, id: Int) -> Vector {
  Camera.overview(frame(tab)).to_screen(planting.plant().plots[id].at)
}

pub fn click_farm(tab: BrowserTab, id: Int) {
  pixel = farm_pixel(tab, id)
  tab.point_at(canvas(), pixel.x, pixel.y)
  tab.pointer_down()
  tab.pointer_up()
}

pub fn reading_shown(tab: BrowserTab, id: Int) -> Text { color_shown(tab, farm_pixel(tab, id)) }

pub fn color_shown(tab: BrowserTab, pixel: Vector) -> Text { color_in(tab, canvas(), pixel) }

pub fn color_in(tab: BrowserTab, target: Str, pixel: Vector) -> Text {
  TestColor { r, g, b, .. } = tab.color_at(target, pixel.x.floor(), pixel.y.floor())
  if r + g + b < 300 { return "dark" }
  if r > g + 60 and b > g { return "rose" }
  if r > b + 40 { "amber" } else if b > r + 50 { "blue" } else { "silver" }
}
