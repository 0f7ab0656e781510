import test_tabs { BrowserTab, css, open_blank_tab, wait }
import ../clerks
import ../driving {
  choice_counts, click_farm, film_slider, news_line, open_still, reading_shown, remembered_key,
}
import ../rules/commas { Move }
import ../rules/will { Comma }

with test_tabs

test "an address brings back the same farm, with the same lives" {
  set_time_limit(120s)
  tab = open_still("/")
  tab.press_in("The comma", "left")
  click_farm(tab, 20)
  tab.press_in("The comma", "left")
  tab.click("Watch its forty years")
  expect tab.address() == "/?copy=21&view=film&moved=7.Ann_21.Mary"
  lives = tab.texts(css(".program li"))
  tab.reload()
  expect tab.texts(css(".program li")) == lives and tab.is_visible("Put back 2 commas")
}

test "an address opens the same sheet in a new tab" {
  set_time_limit(120s)
  tab = open_still("/?copy=21&moved=21.Ann")
  tab.click("Its three lives")
  tab.click("Copy No. 7")
  expect tab.address() == "/?copy=7&view=orchard&sheet=open&moved=21.Ann"
  shown = tab.texts(css(".three-lives"))
  other = open_still(tab.address())
  expect other.texts(css(".three-lives")) == shown
  expect other.has_text(css(".lives"), "10,066 pear trees saved, 8,881 lost")
  other.press("escape")
  expect other.address() == "/?copy=7&view=orchard&moved=21.Ann"
  wait(50ms)
  expect reading_shown(other, 20) == "blue"
}

test "a film that an address has under the sheet waits at its start" {
  set_time_limit(120s)
  tab = open_still("/?copy=21&view=film&sheet=open", frame_rate: 4)
  wait(5s)
  expect tab.address() == "/?copy=21&view=film&sheet=open"
  tab.click("Close")
  expect tab.address() == "/?copy=21&view=film" and tab.value(film_slider) == "0"
  wait(4s)
  expect tab.has_text(css(".title-card"), "The will is read")
}

test "a mangled address opens the orchard as the clerks left it" {
  set_time_limit(120s)
  tab = open_still("/?copy=100001&view=x&sheet=x&moved=0.Ann_7.Rose_99999999999999999999.Lee")
  expect tab.address() == "/?copy=7&view=orchard"
}

test "a comma that's put back before its ancestor's is still counted, and can be put back" {
  set_time_limit(120s)
  tab = open_still("/?copy=21")
  tab.press_in("The comma", "left")
  tab.click("Copy No. 7")
  tab.press_in("The comma", "left")
  click_farm(tab, 20)
  tab.press_in("The comma", "end")
  expect tab.address() == "/?copy=21&view=orchard&moved=7.Ann_21.Lee"
  tab.reload()
  expect tab.is_visible("Put back 2 commas")
  tab.click("Copy No. 7")
  tab.press_in("The comma", "end")
  expect tab.address() == "/?copy=7&view=orchard&moved=21.Mary"
  tab.click("Put back 1 comma")
  expect tab.address() == "/?copy=7&view=orchard"
}

test "the same lives come back with the ancestor put back first, or with all put back at once" {
  set_time_limit(120s)
  tab = open_still("/?copy=21&view=film")
  lives = tab.texts(css(".program li"))
  tab.visit("/?copy=7&moved=21.Ann_7.Ann")
  tab.press_in("The comma", "end")
  click_farm(tab, 20)
  tab.click("Watch its forty years")
  expect tab.texts(css(".program li")) != lives
  tab.press_in("The comma", "end")
  expect tab.texts(css(".program li")) == lives and tab.address() == "/?copy=21&view=film"

  tab.visit("/?copy=21&view=film&moved=21.Ann_7.Mary_1.Mary_7.Lee")
  expect tab.texts(css(".program li")) != lives
  tab.click("Put back 3 commas")
  expect tab.texts(css(".program li")) == lives and tab.address() == "/?copy=21&view=film"
}

test "an address with two moves tells of the lamps that both changed" {
  tab = open_still("/?moved=7.Ann_21.Mary")
  expect news_line(tab) == "The lamps changed in 36,000 houses."
}

// The second move is in the first's own copy, its ancestor, its descendant or its cousin.
test "an address tells of just the houses that aren't as the clerks left them" {
  set_time_limit(240s)
  copies = clerks.as_copied()
  before = copies.commas
  first = Move { id: 6, to: :after_ann }
  tab = open_still("/")
  for second in [6, 2, 20, 7].flat_map(id => Comma.all.map(to => Move { id, to })) {
    after = copies.commas_after([first, second])
    changed = List.filled_by(before.size, id => id).count(id => before[id] != after[id])
    news = if changed == 0 { "" } else { "The lamps changed in {changed.with_commas()} houses." }
    tab.visit("/?moved={link.write_moves([first, second])}")
    expect news_line(tab) == news
  }
}

fn lives_shown(tab: BrowserTab) -> List<Text> {
  tab.texts(css(".desk, .program, .lives, .put-back")) + choice_counts(tab)
}

// This goes through each form of address, with moves and without.
test "every address that the page writes shows the same lives, whatever its reader remembers" {
  set_time_limit(240s)
  sender = open_still("/")
  reader = open_blank_tab(browser: "a friend’s")
  reader.set_reduced_motion(true)
  reader.store(:local, remembered_key, "1.Ann")
  reader.visit("/")
  expect reader.is_visible("Put back 1 comma")
  if each(false, true) { sender.press_in("The comma", "home") }
  for control in ["Copy No. 3", "Its three lives", "Watch its forty years", "Its three lives"] {
    sender.press_in(control, "enter")
    reader.visit(sender.address())
    expect lives_shown(reader) == lives_shown(sender) and reader.address() == sender.address()
  }
}
