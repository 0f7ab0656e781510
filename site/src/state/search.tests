// The search for Rose's guests: whom it offers, and what leaving its field does.
import test_tabs { BrowserTab, css, role }
import ../clerks
import ../driving {
  canvas, choice_counts, click_farm, farm_pixel, farms_found, guest_counts, guest_field,
  guests_offered, open_sheet, open_still, pear_count,
}
import ../rules/commas { Move }
import ../slow_counts { films_where, saves_the_tree }

with test_tabs

test "a search finds whom Rose takes in, and editing it lets the guest go" {
  set_time_limit(120s)
  tab = open_still("/")
  tab.type(guest_field, " LEE")
  expect guests_offered(tab) == ["Lee", "Ann Lee", "Mary Ann Lee"]
  lees = films_where(clerks.as_copied().commas, film => film.has(:rose_takes_in(:lee)))
  expect guest_counts(tab)[0] == lees
  tab.press("enter")
  expect tab.value(guest_field) == "Lee" and farms_found(tab) == lees
  tab.type(guest_field, "the bishop")
  expect tab.count(role(:option)) == 0 and farms_found(tab) == "100,000"
}

test "a search for “the soldier” finds him, and so does one that's typed as the field suggests" {
  tab = open_still("/")
  tab.type(guest_field, "the soldier")
  expect guests_offered(tab) == ["a soldier"]
  tab.type(guest_field, "A foundling?")
  expect guests_offered(tab) == ["a foundling"]
}

test "the search offers a guest with the apostrophe left out, or the article last" {
  set_time_limit(120s)
  tab = open_still("/")
  for (words, guest, count) in [
    ("Roses uncle", "Lee", "9,437"),
    ("Roses cousin", "Ann Lee", "8,694"),
    ("soldier, the", "a soldier", "14,153"),
    ("foundling, the", "a foundling", "14,325"),
    ("great aunt", "Mary", "8,621"),
  ] {
    tab.type(guest_field, words)
    expect guests_offered(tab) == [guest] and guest_counts(tab) == [count]
  }

  tab.type(guest_field, "Mary An")
  expect guests_offered(tab) == ["Mary Ann", "Mary Ann Lee"]
}

test "a last “the” is dropped, and a last “an” is half a name only if that finds someone" {
  tab = open_still("/")
  tab.type(guest_field, "Lee, the")
  expect guests_offered(tab) == ["Lee", "Ann Lee", "Mary Ann Lee"]
  tab.type(guest_field, "Lee, an")
  expect guests_offered(tab) == ["Ann Lee", "Mary Ann Lee"]
  tab.type(guest_field, "soldier, an")
  expect guests_offered(tab) == ["a soldier"]
}

test "the number beside each guest heeds the filters and a moved comma, and is what picking gives" {
  set_time_limit(120s)
  tab = open_still("/?moved=7.Ann")
  tab.click("The pear tree survived")
  tab.click("The great scheme paid")
  tab.type(guest_field, "lee")
  all = clerks.as_copied().commas_after([Move { id: 6, to: :after_ann }])
  counts = [people.Person.lee, :ann_lee, :mary_ann_lee].map(
    guest => films_where(
      all,
      film => saves_the_tree(film) and film.has(:success) and film.has(:rose_takes_in(guest)),
    )
  )
  expect guest_counts(tab) == counts
  tab.click(css(".guest > span", text: "Ann Lee"))
  expect farms_found(tab) == counts[1]

  // The other numbers heed the guest in turn.
  expect pear_count(tab) == counts[1]
}

// What the field says, and how many farms are counted.
fn asked(tab: BrowserTab) -> (Text, Text) { (tab.value(guest_field), farms_found(tab)) }

test "Tab picks the guest whose name is typed, or empties the field if it's nobody's" {
  set_time_limit(120s)
  tab = open_still("/")
  for nobody in ["postman", "?"] {
    tab.type(guest_field, "Lee")
    tab.press("tab")
    expect asked(tab) == ("Lee", "9,437")
    tab.type(guest_field, nobody)
    tab.press("tab")
    expect asked(tab) == ("", "100,000")
  }
}

test "one press of Watch one heeds the name that's typed" {
  tab = open_still("/")
  tab.type(guest_field, "clerk")
  tab.click("Watch one")
  expect tab.texts(css(".program h2")) == ["Forty years at farm No. 10"] and tab.is_visible("Pause")
  expect tab.has_text(css(".program"), "Rose takes in the old clerk.")
}

test "Watch one starts no film if the name that's typed leaves no farm" {
  set_time_limit(120s)
  tab = open_still("/")
  tab.click("Mary Ann, Lee and Rose")
  tab.type(guest_field, "Lee")
  if each(false, true) { tab.tap("Watch one") } else { tab.click("Watch one") }
  expect not tab.is_visible("Pause") and asked(tab) == ("Lee", "0")
  expect tab.is_visible("That never happened, in any copy. Try asking for less.")
}

test "whatever was typed, a field that's left names the guest who is counted, or is empty" {
  set_time_limit(120s)
  tab = open_still("/")
  for words in ["a", " LEE?", "ann", "mary ann l", "Rose's cousin", "the soldier", "town"] {
    tab.type(guest_field, words)
    first = (guests_offered(tab)[0], guest_counts(tab)[0])
    tab.press("tab")
    expect asked(tab) == first and not tab.is_visible(role(:option))
  }

  for words in ["", "  ", "“…”", "’", "_", "1888", "🍐", "Мэри", "Lee the bishop"] {
    tab.type(guest_field, words)
    tab.press("tab")
    expect asked(tab) == ("", "100,000")
  }
}

test "a guest who is picked from further down the list stays picked when the field is left" {
  set_time_limit(120s)
  tab = open_still("/")
  tab.type(guest_field, "Lee")
  second = ("Ann Lee", guest_counts(tab)[1])
  option = css(".guest > span", text: "Ann Lee")
  if each(false, true) { tab.tap(option) } else { tab.click(option) }
  tab.press("tab")
  expect asked(tab) == second
}

test "Tab picks the guest whom the arrows moved to, and otherwise the first match" {
  set_time_limit(120s)
  tab = open_still("/")
  tab.type(guest_field, "Mary")
  tab.press("down")
  tab.press("tab")
  expect asked(tab) == ("Mary Ann", "9,197")
  tab.type(guest_field, "Mary")
  tab.press("tab")
  expect asked(tab) == ("Mary", "8,621")
}

test "the arrows count in an empty field, and in place of a guest who was picked" {
  set_time_limit(120s)
  tab = open_still("/")
  tab.click(guest_field)
  expect tab.count(role(:option)) == 9
  tab.press("tab")
  expect asked(tab) == ("", "100,000")
  for guest in ["Lee", "Ann Lee"] {
    tab.click(guest_field)
    tab.press("down")
    tab.click(guest_field)
    expect tab.texts(css("[aria-selected=true] .guest > span")) == [guest]
    tab.press("tab")
    expect tab.value(guest_field) == guest
  }
}

test "typing on, Escape or Clear filters forgets where the arrows were" {
  set_time_limit(120s)
  tab = open_still("/")
  tab.type(guest_field, "Mar")
  tab.press("down")
  tab.press("y")
  tab.press("tab")
  expect asked(tab) == ("Mary", "8,621")
  tab.type(guest_field, "Le")
  for key in ["down", "escape", "tab"] { tab.press(key) }
  expect asked(tab) == ("Lee", "9,437")
  tab.press_in(guest_field, "up")
  tab.fire_event("Clear filters", "click")
  tab.press("tab")
  expect asked(tab) == ("", "100,000")
}

// A finger's tap on the canvas is heard before the focus moves. The wheel starts a film, which
// takes the field away with no blur. Some browsers leave the focus where it is when a button is
// pressed.
type WayOut =
  | key(Text)
  | click(Text)
  | tap(Text)
  | click_without_focus(Text)
  | click_farm(Int)
  | tap_farm(Int)
  | wheel

// The address, the field and all the counts, once the field has been left in this way.
fn after_leaving(tab: BrowserTab, way: WayOut) -> (Text, Text, List<Text>) {
  match way {
    :key(key) => tab.press(key)
    :click(target) => tab.click(target)
    :tap(target) => tab.tap(target)
    :click_without_focus(target) => tab.fire_event(target, "click")
    :click_farm(id) => click_farm(tab, id)
    :tap_farm(id) => {
      pixel = farm_pixel(tab, id)
      tab.finger_down(canvas(), pixel.x, pixel.y)
      tab.finger_up()
    }
    :wheel => for _ in 0..16 { tab.scroll_by(canvas(), 0.0, -300.0) }
  }

  address = tab.address()
  if address.contains("film") { tab.click("Back to the orchard") }
  (address, tab.value(guest_field), choice_counts(tab) + [farms_found(tab)])
}

// This is much quicker than a reload.
fn start_over(tab: BrowserTab) {
  tab.click("Clear filters")
  tab.click("Copy No. 1")
  tab.press_in(canvas(), "0")
}

test "however the field is left, the page ends up as if the guest had been picked first" {
  set_time_limit(360s)
  ways: List<WayOut> = [
    :key("shift+tab"),
    :click(css("h1")),
    :click("The pear tree survived"),
    :click("Watch its forty years"),
    :tap("Watch one"),
    :click_without_focus("Watch one"),
    :click_farm(39_999),
    :tap_farm(39_999),
    :wheel,
  ]
  (words, key) = each(("c", "l"), ("Mary", "down"))
  tab = open_still("/?copy=1")
  for way in ways {
    tab.type(guest_field, words)
    tab.press(key)
    tab.press("enter")
    picked_first = after_leaving(tab, way)
    start_over(tab)
    tab.type(guest_field, words)
    tab.press(key)
    expect (way, after_leaving(tab, way)) == (way, picked_first)
    start_over(tab)
  }
}

test "Clear filters still clears them when the name that's typed leaves no farm" {
  tab = open_still("/")
  tab.click("Mary Ann, Lee and Rose")
  tab.type(guest_field, "Lee")
  tab.hover("Clear filters")
  tab.pointer_down()
  expect asked(tab) == ("Lee", "0")
  tab.pointer_up()
  expect asked(tab) == ("", "100,000")
}

// The focus goes as the button goes down, and the press is lost if its control has moved by the
// time that it comes up. Here the counts go from thousands to 0, and a message appears.
test "leaving the field moves no control, in a window of any shape" {
  set_time_limit(120s)
  tab = open_still("/")
  tab.click("Mary Ann, Lee and Rose")
  controls = css("canvas, .desk, .filters, .choice, footer button")
  for (width, height) in [
    (280, 700), (320, 568), (390, 800), (600, 1800), (1280, 540), (1280, 800),
  ] {
    tab.resize(width, height)
    tab.focus("Clear filters")
    tab.type(guest_field, "Lee")
    before = tab.bounding_boxes(controls)
    tab.press("tab")
    expect asked(tab) == ("Lee", "0") and tab.bounding_boxes(controls) == before
  }
}

test "leaving the search field moves none of the sheet's buttons, so the press isn't lost" {
  set_time_limit(240s)
  tab = open_sheet("/?copy=1")
  for width in [280, 390, 700, 993, 1280] {
    tab.resize(width, 1800)
    tab.type(guest_field, "Lee")
    before = tab.bounding_boxes(css(".lives button"))
    tab.press("tab")
    expect tab.count(css(".lit p")) == 2 and tab.bounding_boxes(css(".lives button")) == before
  }
}
