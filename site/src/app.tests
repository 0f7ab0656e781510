// What holds of the page as a whole. Each part's own tests are beside it.
import test_tabs { BrowserTab, css, role, wait }
import ./driving {
  aim_at, canvas, copy_title, heirs, hold_comma, news_line, open_still, pear_count, sentence,
}

with test_tabs

test "neither the comma nor the canvas takes a shortcut for one of its own keys" {
  set_time_limit(120s)
  address = "/?copy=7&view=orchard&moved=7.Ann"
  tab = open_still(address)
  for control in ["The comma", canvas()] {
    for held in ["alt", "ctrl", "meta"] {
      for key in ["left", "right", "up", "down", "home", "end", "enter", "="] {
        tab.press_in(control, "{held}+{key}")
        expect tab.address() == address and tab.is_disabled("Zoom out")
      }
    }
  }
}

// The tooltips that show in a round of the page with the Tab key.
fn tips_by_keyboard(tab: BrowserTab) -> Set<Text> {
  var tips = Set<Text>()
  tab.focus(canvas())
  for _ in 0..25 {
    tab.press("tab")
    wait(400ms)
    for tip in tab.texts(role(:tooltip)) { tips.add(tip) }
  }

  tips
}

test "someone with only a keyboard can find out who Rose is" {
  set_time_limit(120s)
  expect tips_by_keyboard(open_still("/")).has("who is six when the will is read")
}

test "the keyboard reaches every tooltip, in the orchard and in a film" {
  set_time_limit(120s)
  tab = open_still(each("/", "/?view=film"), frame_rate: 2)
  expect tips_by_keyboard(tab).size == tab.count(css("[data-tip]:not(:disabled)"))
}

test "the will fits a screen that's 320 pixels wide" {
  tab = open_still("/")
  tab.resize(320, 568)
  expect not tab.overflows_horizontally(css("html"))
}

// No. 1 has the most descendants, and no copy has more beads than No. 99,000. The widths include
// both sides of each change of layout.
test "the orchard and a film fit a screen of any width" {
  set_time_limit(120s)
  tab = open_still(each("/?copy=1", "/?copy=99000&view=film"))
  for width in [280, 320, 340, 600, 992, 993, 1200, 1201, 1920] {
    tab.resize(width, 700)
    expect not tab.overflows_horizontally(css("html, .desk, .paper"))
  }
}

test "the page survives someone who presses anything" {
  set_time_limit(240s)
  tab = open_still("/", frame_rate: 2)
  tab.run_random_steps(40)
}

test "README.md's first visit goes as it says" {
  set_time_limit(120s)
  tab = open_still("/", frame_rate: 4)
  expect copy_title(tab) == "Copy No. 7" and sentence(tab) == "Mary Ann Lee, and Rose"
  expect pear_count(tab) == "44,484"

  hold_comma(tab, :after_lee)
  aim_at(tab, :after_ann)
  tab.pointer_up()
  expect heirs(tab) == ["Mary Ann", "Lee", "Rose"] and pear_count(tab) == "46,162"
  expect news_line(tab) == "The lamps changed in 36,000 houses."

  tab.click("Watch its forty years")
  tab.click("Pause")
  tab.click(css(".program button", showing: "Mary Ann keeps a lantern under it all night"))
  expect tab.has_text(css(".title-card"), "Mary Ann keeps a lantern under it all night")

  tab.click("Put back 1 comma")
  expect tab.has_text(css(".title-card"), "Mary Ann Lee wraps it in her furs")

  tab.click("See the whole orchard")
  expect pear_count(tab) == "44,484" and tab.is_disabled("Zoom out")
}
