// A name that's typed and not picked is heeded once the field is left.
import test_tabs { BrowserTab, css }
import ../driving { open_still }

with test_tabs

const field = "Whom Rose took in"

// What the field says, and how many farms are counted.
fn asked(tab: BrowserTab) -> (Text, Text) { (tab.value(field), tab.texts(css(".found b"))[0]) }

test "Tab picks the guest whose name is typed, or empties the field if it's nobody's" {
  set_time_limit(120s)
  tab = open_still("/")
  for nobody in ["postman", "?"] {
    tab.type(field, "Lee")
    tab.press("tab")
    expect asked(tab) == ("Lee", "9,437")
    tab.type(field, nobody)
    tab.press("tab")
    expect asked(tab) == ("", "100,000")
  }
}

test "one press of Watch one heeds the name that's typed" {
  tab = open_still("/")
  tab.type(field, "clerk")
  tab.click("Watch one")
  expect tab.texts(css(".program h2")) == ["Forty years at farm No. 10"] and tab.is_visible("Pause")
  expect tab.has_text(css(".program"), "Rose takes in the old clerk.")
}

test "Watch one starts no film if the name that's typed leaves no farm" {
  set_time_limit(120s)
  tab = open_still("/")
  tab.click("Mary Ann, Lee and Rose")
  tab.type(field, "Lee")
  if each(false, true) { tab.tap("Watch one") } else { tab.click("Watch one") }
  expect not tab.is_visible("Pause") and asked(tab) == ("Lee", "0")
  expect tab.is_visible("That never happened, in any copy. Try asking for less.")
}
