import test_tabs { BrowserTab, css, wait }
import ../driving {
  canvas, copy_title, film_slider, guest_field, open_still, program, reading_shown,
}
import ../rules/fate { fate_of }

with test_tabs

// These are the feet of the lowest, the leftmost and the rightmost trees.
fn shows_whole_orchard(tab: BrowserTab) -> Bool {
  [0, 16, 24].all(id => reading_shown(tab, id) != "dark")
}

test "a film plays its cards in turn, and waits while it's paused" {
  set_time_limit(120s)
  tab = open_still("/", frame_rate: 4)
  tab.click("Watch its forty years")
  wait(4s)
  expect tab.texts(css(".title-card p"))
    == ["The will is read under the pear tree. The farm goes to Mary Ann Lee and Rose."]
  wait(5s)
  expect not tab.is_visible(css(".title-card"))
  wait(5s)
  tab.click("Pause")
  wait(20s)
  expect tab.texts(css(".title-card p")) == [program(tab)[1]]
}

test "every card in another farm's program is the one that its film shows" {
  set_time_limit(120s)
  tab = open_still("/?copy=21&view=film&moved=13.Mary")
  tab.click("Pause")
  fate = fate_of(20, :after_mary)
  expect program(tab) == story.scenes(fate).map(scene => cards.words(fate, scene))
  for index, card in program(tab) {
    // The list may have scrolled this line to where the last one was pressed.
    wait(600ms)
    tab.click(css("#scene-{index} button"))
    expect tab.texts(css(".title-card p")) == [card]
  }
}

test "a bead that's pressed during a film goes to its farm, and plays it from the start" {
  tab = open_still("/", frame_rate: 4)
  tab.click("Watch its forty years")
  tab.press_in(film_slider, "end")
  tab.click("Copy No. 3")
  wait(4s)
  expect tab.texts(css(".program h2")) == ["Forty years at farm No. 3"]
  expect tab.texts(css(".title-card p")) == [program(tab)[0]]
}

test "a film stops at its end, and can be played again" {
  tab = open_still("/", frame_rate: 4)
  tab.click("Watch its forty years")
  tab.click(css(".program li:last-child button"))
  expect tab.texts(css(".title-card time")) == ["1928"]
  wait(11s)
  expect tab.is_visible("The End")
  tab.click("Play again")
  expect tab.texts(css(".year")) == ["1888"] and tab.is_visible("Pause")
}

test "moving the comma during a film changes its lives, and moving it back restores them" {
  tab = open_still("/", frame_rate: 4)
  tab.click("Watch its forty years")
  tab.click("Pause")
  tab.press_in(film_slider, "end")
  before = program(tab)
  tab.press_in("The comma", "left")
  expect program(tab)[0].ends_with("Mary Ann and Lee and Rose.")
  tab.press_in("The comma", "left")
  expect program(tab)[0].ends_with("Mary and Ann Lee and Rose.")
  tab.press_in("The comma", "end")
  expect program(tab) == before and tab.is_visible("The End")
}

test "each farm that a filter offers shows what was asked for" {
  set_time_limit(120s)
  tab = open_still("/")
  tab.click("The pear tree survived")
  tab.type(guest_field, "clerk")
  tab.press("enter")
  tab.click("Watch one")
  var seen = Set<Text>()
  for _ in 0..4 {
    seen.add(copy_title(tab))
    expect program(tab).any(card => card.starts_with("Rose takes in the old clerk."))
    expect program(tab).any(card => card.ends_with("The pear tree stands."))
    tab.click("Watch another")
  }

  expect seen.size == 4
  tab.click("Back to the orchard")
  expect tab.value(guest_field) == "the old clerk"
}

test "a flight to a film can be called off halfway" {
  tab = open_still("/", frame_rate: 4)
  tab.set_reduced_motion(false)
  tab.click("Watch its forty years")
  wait(1500ms)
  tab.press("escape")
  wait(8s)
  expect not tab.is_visible(css(".title-card")) and tab.is_enabled("Zoom out")
}

test "a flight that's called off at once doesn't leave half the orchard off the screen" {
  tab = open_still("/?copy=99000", frame_rate: 4)
  tab.set_reduced_motion(false)
  tab.click("Watch its forty years")
  tab.press("escape")
  wait(2s)
  expect tab.is_disabled("Show all") and shows_whole_orchard(tab)
}

test "however and whenever a flight is called off, the whole orchard is at most a press away" {
  set_time_limit(240s)
  tab = open_still(each("/?copy=1", "/?copy=99000"), frame_rate: 4)
  for delay in [0ms, 500ms, 1500ms] {
    for key in ["escape", "0"] {
      tab.set_reduced_motion(false)
      tab.click("Watch its forty years")
      wait(delay)
      tab.set_reduced_motion(true)
      tab.press_in(canvas(), key)
      if tab.is_enabled("Show all") { tab.click("Show all") }
      expect shows_whole_orchard(tab)
    }
  }
}

test "the program scrolls to the scene that's playing" {
  tab = open_still("/", frame_rate: 4)
  tab.click("Watch its forty years")
  tab.press_in(film_slider, "end")
  expect tab.texts(css(".program [aria-current=true] time")) == ["1928"]
  expect tab.bounding_box(css(".program li:last-child")).overlaps(tab.bounding_box(css(".program")))
}

test "a one-line card in the program is in line with the rest" {
  set_time_limit(120s)
  tab = open_still("/?copy=274&view=film")
  tab.click("Pause")
  tab.resize(600, 900)
  boxes = tab.bounding_boxes(css(".program li span"))
  expect boxes.any(box => box.height < 25.0) and boxes.any(box => box.height > 25.0)
  expect boxes.all(box => box.x == boxes[0].x)
}

test "the piano is silent until it's asked for, and the film goes on with it" {
  tab = open_still("/", frame_rate: 4)
  tab.click("Watch its forty years")
  expect tab.attribute("Piano", "aria-pressed") == "false"
  tab.click("Piano")
  wait(4s)
  expect tab.attribute("Piano", "aria-pressed") == "true" and tab.is_visible(css(".title-card"))
}

test "the watched farm's own bead leaves its film as it is, and another's plays from the start" {
  set_time_limit(120s)
  tab = open_still("/?copy=21&view=film", frame_rate: 4)
  tab.click("Pause")
  tab.click(css(".program button", showing: "1894"))
  wait(1s)
  tab.click("Copy No. 21")
  expect tab.is_visible("Play")
    and tab.texts(css(".title-card p"))
      == ["A letter from Lee, who plays waltzes on a steamer, and is sick in three-four time."]
  wait(1s)
  tab.click("Copy No. 13")
  expect tab.address() == "/?copy=13&view=film" and tab.is_visible("Pause")
  expect tab.value(film_slider) == "0"
}
