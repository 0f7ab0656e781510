// A film keeps its place in the story when its comma moves.
import test_tabs { BrowserTab, css, wait }
import ../driving { open_still }

with test_tabs

const slider = "The forty years"

fn open_paused(number: Int) -> BrowserTab {
  tab = open_still("/?copy={number}&view=film")
  tab.set_frame_rate(4)
  tab.click("Pause")
  tab
}

fn card_begins(tab: BrowserTab, words: Str) -> Bool {
  tab.texts(css(".title-card p")).any(card => card.starts_with(words))
}

test "a move while the pear tree is being saved shows who saves it instead" {
  tab = open_paused(7)
  tab.click(css(".program button", showing: "wraps it in her furs"))
  tab.press_in("The comma", "left")
  expect card_begins(tab, "Mary Ann keeps a lantern under it all night") and tab.is_visible("Play")
  tab.click("Put back 1 comma")
  expect card_begins(tab, "Mary Ann Lee wraps it in her furs") and tab.is_visible("Play")
}

test "a move during the last card shows a shorter film's last card, and plays on" {
  tab = open_paused(21)
  tab.click(css(".program li:last-child button"))
  tab.click("Play")
  wait(1s)
  tab.press_in("The comma", "left")
  wait(1s)
  expect card_begins(tab, "Beside the stump, Rose makes her own will") and tab.is_visible("Pause")
  wait(10s)
  expect tab.is_visible("The End")
}

test "a film that has ended stays at its end, though the new one is longer" {
  tab = open_paused(7)
  tab.click(css(".program li:last-child button"))
  tab.click("Play")
  wait(11s)
  tab.press_in("The comma", "left")
  expect tab.is_visible("The End")
  tab.click("Play again")
  expect tab.texts(css(".year")) == ["1888"] and tab.is_visible("Pause")
}

test "a move by way of a life with no room given comes back to the room" {
  set_time_limit(120s)
  tab = open_paused(274)
  midway = "{reel.card_frame(5) + 130}"
  playing = css(".program [aria-current=true]")
  tab.type(slider, midway)
  expect tab.has_text(playing, "Mary Ann Lee gives Lee a room")
  tab.press_in("The comma", "left")
  expect card_begins(tab, "A man comes to tune the piano")
  tab.press_in("The comma", "left")
  expect tab.has_text(playing, "Mary gives Mary Ann Lee a room") and tab.value(slider) == midway
  tab.press_in("The comma", "end")
  expect tab.has_text(playing, "Mary Ann Lee gives Lee a room") and tab.value(slider) == midway
}
