// A name that's typed and not picked is heeded once the field is left.
import test_tabs { BrowserTab, css, role }
import ../driving {
  canvas, choice_counts, click_farm, farm_pixel, farms_found, guest_counts, guest_field,
  guests_offered, open_still,
}

with test_tabs

// What the field says, and how many farms are counted.
fn asked(tab: BrowserTab) -> (Text, Text) { (tab.value(guest_field), farms_found(tab)) }

test "Tab picks the guest whose name is typed, or empties the field if it's nobody's" {
  set_time_limit(120s)
  tab = open_still("/")
  for nobody in ["postman", "?"] {
    tab.type(guest_field, "Lee")
    tab.press("tab")
    expect asked(tab) == ("Lee", "9,437")
    tab.type(guest_field, nobody)
    tab.press("tab")
    expect asked(tab) == ("", "100,000")
  }
}

test "the search offers a guest with the apostrophe left out, or the article last" {
  set_time_limit(120s)
  tab = open_still("/")
  for (words, guest, count) in [
    ("Roses uncle", "Lee", "9,437"),
    ("Roses cousin", "Ann Lee", "8,694"),
    ("soldier, the", "a soldier", "14,153"),
    ("foundling, the", "a foundling", "14,325"),
    ("great aunt", "Mary", "8,621"),
  ] {
    tab.type(guest_field, words)
    expect guests_offered(tab) == [guest] and guest_counts(tab) == [count]
  }

  tab.type(guest_field, "Mary An")
  expect guests_offered(tab) == ["Mary Ann", "Mary Ann Lee"]
}

test "one press of Watch one heeds the name that's typed" {
  tab = open_still("/")
  tab.type(guest_field, "clerk")
  tab.click("Watch one")
  expect tab.texts(css(".program h2")) == ["Forty years at farm No. 10"] and tab.is_visible("Pause")
  expect tab.has_text(css(".program"), "Rose takes in the old clerk.")
}

test "Watch one starts no film if the name that's typed leaves no farm" {
  set_time_limit(120s)
  tab = open_still("/")
  tab.click("Mary Ann, Lee and Rose")
  tab.type(guest_field, "Lee")
  if each(false, true) { tab.tap("Watch one") } else { tab.click("Watch one") }
  expect not tab.is_visible("Pause") and asked(tab) == ("Lee", "0")
  expect tab.is_visible("That never happened, in any copy. Try asking for less.")
}

test "whatever was typed, a field that's left names the guest who is counted, or is empty" {
  set_time_limit(120s)
  tab = open_still("/")
  for words in ["a", " LEE?", "ann", "mary ann l", "Rose's cousin", "the soldier", "town"] {
    tab.type(guest_field, words)
    first = (guests_offered(tab)[0], guest_counts(tab)[0])
    tab.press("tab")
    expect asked(tab) == first and not tab.is_visible(role(:option))
  }

  for words in ["", "  ", "“…”", "’", "_", "1888", "🍐", "Мэри", "Lee the bishop"] {
    tab.type(guest_field, words)
    tab.press("tab")
    expect asked(tab) == ("", "100,000")
  }
}

test "a guest who is picked from further down the list stays picked when the field is left" {
  set_time_limit(120s)
  tab = open_still("/")
  tab.type(guest_field, "Lee")
  second = ("Ann Lee", guest_counts(tab)[1])
  option = css(".guest > span", text: "Ann Lee")
  if each(false, true) { tab.tap(option) } else { tab.click(option) }
  tab.press("tab")
  expect asked(tab) == second
}

test "Tab picks the guest whom the arrows moved to, and otherwise the first match" {
  set_time_limit(120s)
  tab = open_still("/")
  tab.type(guest_field, "Mary")
  tab.press("down")
  tab.press("tab")
  expect asked(tab) == ("Mary Ann", "9,197")
  tab.type(guest_field, "Mary")
  tab.press("tab")
  expect asked(tab) == ("Mary", "8,621")
}

test "the arrows count in an empty field, and in place of a guest who was picked" {
  set_time_limit(120s)
  tab = open_still("/")
  tab.click(guest_field)
  expect tab.count(role(:option)) == 9
  tab.press("tab")
  expect asked(tab) == ("", "100,000")
  for guest in ["Lee", "Ann Lee"] {
    tab.click(guest_field)
    tab.press("down")
    tab.click(guest_field)
    expect tab.texts(css("[aria-selected=true] .guest > span")) == [guest]
    tab.press("tab")
    expect tab.value(guest_field) == guest
  }
}

test "typing on, Escape or Clear filters forgets where the arrows were" {
  set_time_limit(120s)
  tab = open_still("/")
  tab.type(guest_field, "Mar")
  tab.press("down")
  tab.press("y")
  tab.press("tab")
  expect asked(tab) == ("Mary", "8,621")
  tab.type(guest_field, "Le")
  for key in ["down", "escape", "tab"] { tab.press(key) }
  expect asked(tab) == ("Lee", "9,437")
  tab.press_in(guest_field, "up")
  tab.fire_event("Clear filters", "click")
  tab.press("tab")
  expect asked(tab) == ("", "100,000")
}

// A finger's tap on the canvas is heard before the focus moves. The wheel starts a film, which
// takes the field away with no blur. Some browsers leave the focus where it is when a button is
// pressed.
type WayOut =
  | key(Text)
  | click(Text)
  | tap(Text)
  | click_without_focus(Text)
  | click_farm(Int)
  | tap_farm(Int)
  | wheel

// The address, the field and all the counts, once the field has been left in this way.
fn after_leaving(tab: BrowserTab, way: WayOut) -> (Text, Text, List<Text>) {
  match way {
    :key(key) => tab.press(key)
    :click(target) => tab.click(target)
    :tap(target) => tab.tap(target)
    :click_without_focus(target) => tab.fire_event(target, "click")
    :click_farm(id) => click_farm(tab, id)
    :tap_farm(id) => {
      pixel = farm_pixel(tab, id)
      tab.finger_down(canvas(), pixel.x, pixel.y)
      tab.finger_up()
    }
    :wheel => for _ in 0..16 { tab.scroll_by(canvas(), 0.0, -300.0) }
  }

  address = tab.address()
  if address.contains("film") { tab.click("Back to the orchard") }
  (address, tab.value(guest_field), choice_counts(tab) + [farms_found(tab)])
}

// This is much quicker than a reload.
fn start_over(tab: BrowserTab) {
  tab.click("Clear filters")
  tab.click("Copy No. 1")
  tab.press_in(canvas(), "0")
}

test "however the field is left, the page ends up as if the guest had been picked first" {
  set_time_limit(360s)
  ways: List<WayOut> = [
    :key("shift+tab"),
    :click(css("h1")),
    :click("The pear tree survived"),
    :click("Watch its forty years"),
    :tap("Watch one"),
    :click_without_focus("Watch one"),
    :click_farm(39_999),
    :tap_farm(39_999),
    :wheel,
  ]
  (words, key) = each(("c", "l"), ("Mary", "down"))
  tab = open_still("/?copy=1")
  for way in ways {
    tab.type(guest_field, words)
    tab.press(key)
    tab.press("enter")
    picked_first = after_leaving(tab, way)
    start_over(tab)
    tab.type(guest_field, words)
    tab.press(key)
    expect (way, after_leaving(tab, way)) == (way, picked_first)
    start_over(tab)
  }
}

test "Clear filters still clears them when the name that's typed leaves no farm" {
  tab = open_still("/")
  tab.click("Mary Ann, Lee and Rose")
  tab.type(guest_field, "Lee")
  tab.hover("Clear filters")
  tab.pointer_down()
  expect asked(tab) == ("Lee", "0")
  tab.pointer_up()
  expect asked(tab) == ("", "100,000")
}

// The focus goes as the button goes down, and the press is lost if its control has moved by the
// time that it comes up. Here the counts go from thousands to 0, and a message appears.
test "leaving the field moves no control, in a window of any shape" {
  set_time_limit(120s)
  tab = open_still("/")
  tab.click("Mary Ann, Lee and Rose")
  controls = css("canvas, .desk, .filters, .choice, footer button")
  for (width, height) in [
    (280, 700), (320, 568), (390, 800), (600, 1800), (1280, 540), (1280, 800),
  ] {
    tab.resize(width, height)
    tab.focus("Clear filters")
    tab.type(guest_field, "Lee")
    before = tab.bounding_boxes(controls)
    tab.press("tab")
    expect asked(tab) == ("Lee", "0") and tab.bounding_boxes(controls) == before
  }
}
