import test_tabs { BrowserTab, css }
import ../driving { farms_found, guest_field, heirs, open_sheet, open_still, story_counts }

with test_tabs

fn said(tab: BrowserTab, comma: Comma) -> List<Text> {
  tab.texts(css(".reading-{comma.name} .forecast p"))
}

fn move_button(comma: Comma) -> Text {
  css(".reading-{comma.name} button", text: "Move the comma here")
}

const from_seven_to_mary: List<Text> = [
  "The lamps would change in 36,000 houses.",
  "10,467 pear trees saved, 8,840 lost",
  "10,387 farms start giving a room, 7,405 stop",
  "5,738 relatives turned away, 5,744 spared",
  "10,449 schemes made to pay, 8,241 ruined",
]

const from_seven_to_ann: List<Text> = [
  "The lamps would change in 36,000 houses.",
  "10,151 pear trees saved, 8,473 lost",
  "11,638 farms start giving a room, 6,775 stop",
  "5,731 relatives turned away, 5,773 spared",
  "8,146 schemes made to pay, 9,867 ruined",
]

test "No. 7's other two columns say what a move would do, and their buttons make it" {
  set_time_limit(120s)
  tab = open_sheet("/")
  expect Comma.all.map(comma => said(tab, comma)) == [from_seven_to_mary, from_seven_to_ann, []]
  expect story_counts(tab) == ["44,484", "52,431", "20,069", "49,815"]
  tab.click(move_button(:after_ann))
  expect story_counts(tab) == ["46,162", "57,294", "20,027", "48,094"]
  expect tab.is_visible("The lamps changed in 36,000 houses.")
    and tab.is_visible("Put back 1 comma")
  expect said(tab, :after_lee)[1] == "8,473 pear trees saved, 10,151 lost"
  expect said(tab, :after_ann).is_empty()
}

test "a forecast heeds a descendant's moved comma, and follows a bead and Put back" {
  set_time_limit(120s)
  tab = open_still("/?copy=21")
  tab.press_in("The comma", "left")
  tab.click("Its three lives")
  tab.click("Copy No. 7")
  expect tab.count(css(".lives tbody tr")) == 14
  expect said(tab, :after_ann)[1] == "10,066 pear trees saved, 8,881 lost"
  tab.click("Put back 1 comma")
  expect said(tab, :after_ann) == from_seven_to_ann
}

test "with a filter and a guest, it also says how many farms would be lit and dimmed" {
  set_time_limit(120s)
  tab = open_sheet("/")
  tab.click("The pear tree survived")
  tab.type(guest_field, "Lee")
  tab.press("enter")
  expect farms_found(tab) == "4,222"
  expect said(tab, :after_mary) == from_seven_to_mary + ["1,627 farms newly lit, 1,538 dimmed"]
  expect said(tab, :after_ann) == from_seven_to_ann + ["762 farms newly lit, 1,563 dimmed"]
  tab.click(move_button(:after_mary))
  expect farms_found(tab) == "4,311"
}

test "a copy with no descendants is spoken of in the singular, and its zeros are shown" {
  expect said(open_sheet("/?copy=100000"), :after_mary) == [
    "The lamps would change in 1 house.",
    "1 pear tree saved, 0 lost",
    "0 farms start giving a room, 1 stops",
    "0 relatives turned away, 0 spared",
    "1 scheme made to pay, 0 ruined",
  ]
}

test "after a move by keyboard, Tab goes on to the next column's button" {
  set_time_limit(120s)
  tab = open_still("/")
  tab.press_in("Its three lives", "enter")
  for key in ["tab", "enter", "tab"] { tab.press(key) }
  expect heirs(tab) == ["Mary", "Ann Lee", "Rose"]
  expect tab.is_focused(move_button(:after_ann))
}
