// How the sheet gets on with the orchard and the film that are under it.
import test_tabs { BrowserTab, css, wait }
import ../driving {
  canvas, film_slider, guest_field, hold_comma, open_sheet, open_still, program, reading_shown,
}
import ../film/reel

with test_tabs

fn shows_sheet(tab: BrowserTab) -> Bool { tab.is_visible(css(".lives")) }

// All of the page's words, and a line of pixels across its canvas.
fn all_that_shows(tab: BrowserTab) -> (Text, Text, List<test_tabs.TestColor>) {
  pixels = List.filled_by(80, step => tab.color_at(canvas(), 10.0 * F64(step), 300.0))
  (tab.address(), tab.screen(), pixels)
}

test "looking changes nothing, however the sheet is closed" {
  set_time_limit(120s)
  tab = open_still("/?copy=21&moved=7.Ann")
  tab.click("The pear tree survived")
  tab.click("Zoom in")
  if each(false, true) {
    tab.click("Watch its forty years")
    tab.click("Pause")
    tab.type(film_slider, "1610")
  }

  wait(5s)
  before = all_that_shows(tab)
  for way in ["Close", "escape", "Its three lives"] {
    tab.click("Its three lives")
    expect shows_sheet(tab) and not tab.is_visible(canvas())
    wait(2s)
    if way == "escape" { tab.press(way) } else { tab.click(way) }
    expect all_that_shows(tab) == before
  }
}

test "the orchard shows a move that was made while it was covered, in a window that was resized" {
  set_time_limit(120s)
  tab = open_sheet("/")
  tab.press_in("The comma", "left")
  tab.resize(1400, 900)
  tab.press("escape")
  wait(50ms)
  expect reading_shown(tab, 20) == "blue" and tab.is_focused("The comma")
}

test "a film waits under the sheet, and then plays on or stays paused in the same part" {
  set_time_limit(120s)
  tab = open_still("/?view=film", frame_rate: 4)
  tab.click(css(".program button", showing: "wraps it in her furs"))
  wait(1s)
  frame = tab.value(film_slider)
  tab.click("Its three lives")
  wait(10s)
  tab.press("escape")
  expect tab.value(film_slider) == frame
  wait(2s)
  expect tab.value(film_slider) != frame
    and tab.has_text(css(".title-card"), "wraps it in her furs")

  tab.click("Pause")
  tab.click("Its three lives")
  tab.press_in("The comma", "left")
  tab.click("Close")
  wait(10s)
  expect tab.has_text(css(".title-card"), "Mary Ann keeps a lantern under it all night")
  expect tab.is_visible("Play")
}

test "moves over a playing film keep to the part where they began, as in a paused one" {
  set_time_limit(120s)
  tab = open_still("/?copy=274&view=film")
  tab.click(css(".program button", showing: "gives Lee a room"))
  tab.click("Its three lives")
  for _ in 0..2 {
    tab.press_in("The comma", "left")
    wait(1s)
  }

  tab.click("Close")
  expect tab.has_text(css(".title-card"), "Mary gives Mary Ann Lee a room")
    and tab.is_visible("Pause")
}

test "whatever starts a film, seeks in one or leaves one closes the sheet" {
  set_time_limit(120s)
  tab = open_still("/")
  steps: List<(Text, Text)> = [
    ("Watch its forty years", "/?copy=7&view=film"),
    (css("#scene-3 button"), "/?copy=7&view=film"),
    ("Copy No. 3", "/?copy=3&view=film"),
    ("Watch another", "/?copy=4&view=film"),
    ("See the whole orchard", "/?copy=4&view=orchard"),
    ("Watch one", "/?copy=5&view=film"),
  ]
  for (control, address) in steps {
    tab.click("Its three lives")
    expect shows_sheet(tab)
    tab.click(control)
    expect not shows_sheet(tab) and tab.address() == address
  }
}

test "only a card of the present life plays the film, and from that card" {
  set_time_limit(120s)
  tab = open_sheet("/?copy=100000")
  tab.set_frame_rate(4)
  tab.click(css(".lives .reading-after_mary .words", showing: "Rose burns the lawyer’s letters"))
  expect shows_sheet(tab) and not tab.is_visible(css(".program, .put-back"))
  tab.click(css(".lives .reading-after_lee .words", showing: "Rose takes in Mary"))
  expect not shows_sheet(tab) and tab.is_visible("Pause")
  expect tab.has_text(css(".title-card"), "Rose takes in Mary")
}

// After Ann, No. 274 lacks two of the sheet's rows.
test "Enter on any card of the present life, shared or not, plays a paused film from its start" {
  set_time_limit(120s)
  tab = open_still("/?copy=274&view=film&moved=274.Ann")
  for index, card in program(tab) {
    tab.click("Pause")
    tab.click("Its three lives")
    expect tab.count(css(".lives tbody button")) == 14
    tab.press_in(css(".lives button", text: card), "enter")
    expect tab.texts(css(".title-card p")) == [card] and tab.is_focused("Pause")
    expect tab.value(film_slider) == "{reel.card_frame(index)}"
  }
}

test "a card is still the first thing shown after the flight to its farm" {
  set_time_limit(120s)
  tab = open_sheet("/")
  tab.set_reduced_motion(false)
  tab.set_frame_rate(4)
  tab.click(css(".lives button", showing: "wraps it in her furs"))
  expect test_tabs.becomes_true(5s, () => tab.is_visible(css(".title-card")))
  expect tab.has_text(css(".title-card"), "wraps it in her furs")
}

test "one Escape does one thing: it closes the search's list, calls off a drag or closes the sheet" {
  set_time_limit(120s)
  tab = open_sheet("/")
  tab.type(guest_field, "Lee")
  tab.press("escape")
  expect shows_sheet(tab)
  hold_comma(tab, :after_mary)
  tab.press("escape")
  tab.pointer_up()
  expect shows_sheet(tab) and not tab.is_visible(css(".put-back"))

  tab.click("Watch its forty years")
  tab.click("Its three lives")
  tab.key_down("escape")
  tab.key_repeat("escape")
  tab.key_up("escape")
  expect not shows_sheet(tab) and tab.is_visible("Pause")
}
