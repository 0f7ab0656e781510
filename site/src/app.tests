import test_tabs { BrowserTab, css, open_tab, role, wait }
import ./driving {
  aim_at, canvas, click_farm, color_shown, come_back, copy_title, farm_pixel, heirs, hold_comma,
  news_line, open_still, pear_count, reading_shown, sentence,
}
import ./vector { Vector }

with test_tabs

test "the heirs follow the comma as it's dragged, before it's let go" {
  set_time_limit(120s)
  tab = open_still("/")
  expect sentence(tab) == "Mary Ann Lee, and Rose"
  expect heirs(tab) == ["Mary Ann Lee", "Rose"]
  tab.hover(css(".comma"))
  tab.pointer_down()
  aim_at(tab, :after_ann)
  expect sentence(tab) == "Mary Ann, Lee and Rose"
  expect heirs(tab) == ["Mary Ann", "Lee", "Rose"]
  far_off_the_paper = Vector(-160.0, -120.0)
  aim_at(tab, :after_mary, off: far_off_the_paper)
  tab.pointer_up()
  aim_at(tab, :after_lee)
  expect sentence(tab) == "Mary, Ann Lee and Rose"
  expect heirs(tab) == ["Mary", "Ann Lee", "Rose"]
  expect tab.texts(css(".left-out span")) == ["Mary Ann", "Lee", "Mary Ann Lee"]
}

test "a drag that's interrupted puts the comma back" {
  set_time_limit(120s)
  tab = open_still("/")
  hold_comma(tab, :after_lee, pointer: :finger)
  aim_at(tab, :after_mary, pointer: :finger)
  expect sentence(tab) == "Mary, Ann Lee and Rose"
  tab.cancel_touch()
  expect sentence(tab) == "Mary Ann Lee, and Rose"
  hold_comma(tab, :after_mary)
  tab.press("escape")
  tab.pointer_up()
  expect sentence(tab) == "Mary Ann Lee, and Rose"
}

test "a drag that's called off keeps an earlier move, and the arrows stop at each end" {
  set_time_limit(120s)
  tab = open_still("/?moved=7.Ann")
  hold_comma(tab, :after_mary)
  expect sentence(tab) == "Mary, Ann Lee and Rose"
  tab.press("escape")
  tab.pointer_up()
  expect sentence(tab) == "Mary Ann, Lee and Rose"
  for _ in 0..2 { tab.press_in("The comma", "right") }
  expect sentence(tab) == "Mary Ann Lee, and Rose"
  for _ in 0..3 { tab.press_in("The comma", "left") }
  expect sentence(tab) == "Mary, Ann Lee and Rose"
}

test "Down and Up move the comma as Left and Right do" {
  set_time_limit(120s)
  tab = open_still("/")
  tab.focus("The comma")
  for (key, shown) in [
    ("down", "Mary Ann, Lee and Rose"),
    ("down", "Mary, Ann Lee and Rose"),
    ("up", "Mary Ann, Lee and Rose"),
  ] {
    tab.press(key)
    expect sentence(tab) == shown
  }

  expect pear_count(come_back(tab)) == "46,162"
}

test "the desk counts no descendants, or one, in words" {
  tab = open_still("/?copy=100000")
  expect tab.is_visible("Drag the comma. No copy descends from this one.")
  tab.visit("/?copy=62")
  expect tab.is_visible("Drag the comma. One copy descends from this one.")
}

test "the line about the lamps is still there after three seconds, and gone after five" {
  tab = open_still("/?copy=62")
  tab.press_in("The comma", "home")
  expect tab.is_visible("The lamps changed in 2 houses.")
  wait(3s)
  expect tab.is_visible("The lamps changed in 2 houses.")
  wait(2s)
  expect news_line(tab) == ""
}

test "the browser's shortcut for Back doesn't move the comma" {
  tab = open_still("/")
  tab.press_in("The comma", "meta+left")
  expect sentence(tab) == "Mary Ann Lee, and Rose"
}

test "neither the comma nor the canvas takes a shortcut for one of its own keys" {
  set_time_limit(120s)
  address = "/?copy=7&view=orchard&moved=7.Ann"
  tab = open_still(address)
  for control in ["The comma", canvas()] {
    for held in ["alt", "ctrl", "meta"] {
      for key in ["left", "right", "up", "down", "home", "end", "enter", "="] {
        tab.press_in(control, "{held}+{key}")
        expect tab.address() == address and tab.is_disabled("Zoom out")
      }
    }
  }
}

// Copy 6 is the foot of the middle tree in the third row. Behind it are 12 and 20, and beside it
// is 7.
test "lamps change in a copy and its descendants alone, and change back" {
  set_time_limit(120s)
  tab = open_still("/")
  watched = [6, 12, 20, 7, 2]
  expect watched.map(id => reading_shown(tab, id))
    == ["silver", "silver", "silver", "silver", "silver"]
  tab.press_in("The comma", "left")
  expect watched.map(id => reading_shown(tab, id)) == ["blue", "blue", "blue", "silver", "silver"]
  expect tab.is_visible("The lamps changed in 36,000 houses.")
  expect tab.is_visible("Put back 1 comma")
  tab.press_in("The comma", "right")
  expect watched.all(id => reading_shown(tab, id) == "silver")
  expect not tab.is_visible("Put back 1 comma")
}

test "a change reaches the nearer lamps first" {
  tab = open_still("/", frame_rate: 10)
  tab.set_reduced_motion(false)
  tab.press_in("The comma", "home")
  wait(500ms)
  expect reading_shown(tab, 20) == "silver"
  wait(2s)
  expect reading_shown(tab, 20) == "amber"
}

test "moves that are made while a ripple is still running all show in the end" {
  set_time_limit(120s)
  tab = open_still("/", frame_rate: 5)
  tab.set_reduced_motion(false)
  tab.press_in("The comma", "left")
  wait(400ms)
  tab.click("Copy No. 3")
  tab.press_in("The comma", "left")
  wait(3s)
  expect [0, 2, 6, 20].map(id => reading_shown(tab, id)) == ["silver", "blue", "amber", "amber"]
}

test "each bead tells how its own copy reads" {
  tab = open_still("/?copy=21&moved=7.Ann_21.Mary")
  expect tab.attribute("Copy No. 3", "data-tip") == "No. 3: “Mary Ann Lee, and Rose”"
  expect tab.attribute("Copy No. 13", "data-tip") == "No. 13: “Mary Ann, Lee and Rose”"
  expect tab.attribute("Copy No. 21", "data-tip") == "No. 21: “Mary, Ann Lee and Rose”"
}

// The tooltips that show in a round of the page with the Tab key.
fn tips_by_keyboard(tab: BrowserTab) -> Set<Text> {
  var tips = Set<Text>()
  tab.focus(canvas())
  for _ in 0..25 {
    tab.press("tab")
    wait(400ms)
    for tip in tab.texts(role(:tooltip)) { tips.add(tip) }
  }

  tips
}

test "someone with only a keyboard can find out who Rose is" {
  set_time_limit(120s)
  expect tips_by_keyboard(open_still("/")).has("who is six when the will is read")
}

test "the keyboard reaches every tooltip, in the orchard and in a film" {
  set_time_limit(120s)
  tab = open_still(each("/", "/?view=film"), frame_rate: 2)
  expect tips_by_keyboard(tab).size == tab.count(css("[data-tip]:not(:disabled)"))
}

test "a click puts a copy on the desk, and a bead leads back to its source" {
  tab = open_still("/")
  click_farm(tab, 20)
  expect copy_title(tab) == "Copy No. 21"
  expect tab.is_visible("Drag the comma. 3,999 copies descend from this one.")
  expect tab.count(css(".bead")) == 5
  tab.press_in("The comma", "left")
  expect tab.count(css(".bead.reading-after_lee")) == 4
  expect tab.name_of(css(".bead.reading-after_ann")) == "Copy No. 21"
  tab.click("Copy No. 1")
  tab.press_in("The comma", "left")
  expect tab.is_visible("The lamps changed in 100,000 houses.")
  expect reading_shown(tab, 20) == "amber" and reading_shown(tab, 7) == "blue"
  tab.click("Put back 2 commas")
  expect reading_shown(tab, 20) == "silver" and reading_shown(tab, 7) == "silver"
}

test "the buttons and the keys zoom, and Enter chooses the farm in the middle" {
  tab = open_still("/")
  expect tab.is_disabled("Zoom out")
  tab.click("Zoom in")
  expect tab.is_enabled("Zoom out")
  tab.press_in(canvas(), "0")
  expect tab.is_disabled("Zoom out")
  tab.press_in(canvas(), "enter")
  expect copy_title(tab) != "Copy No. 7"
}

test "the orchard comes into leaf as the page opens" {
  tab = open_tab("/")
  tab.set_frame_rate(4)
  wait(300ms)
  crown = farm_pixel(tab, 20) - Vector(25.0, 75.0)
  samples = List.filled_by(8, step => crown + Vector(F64(step), 0.0))
  expect samples.all(pixel => color_shown(tab, pixel) == "dark")
  wait(4s)
  expect samples.any(pixel => color_shown(tab, pixel) != "dark")
}

test "on a phone the page fits, a pinch zooms, and a film comes into view" {
  tab = open_still("/")
  tab.resize(360, 740)
  expect not tab.overflows_horizontally(css("html"))
  thumb = Vector(160.0, 150.0)
  (gap, wider_gap) = (40.0, 160.0)
  tab.finger_down(canvas(), thumb.x, thumb.y)
  tab.finger_down(canvas(), thumb.x + gap, thumb.y, finger: 2)
  tab.finger_move(canvas(), thumb.x + wider_gap, thumb.y, finger: 2)
  tab.cancel_touch()
  expect tab.is_enabled("Zoom out") and copy_title(tab) == "Copy No. 7"
  tab.click("Watch one")
  expect tab.bounding_box(canvas()).y > -1.0 and not tab.overflows_horizontally(css("html"))
}

test "the will fits a screen that's 320 pixels wide" {
  tab = open_still("/")
  tab.resize(320, 568)
  expect not tab.overflows_horizontally(css("html"))
}

// No. 1 has the most descendants, and no copy has more beads than No. 99,000. The widths include
// both sides of each change of layout.
test "the orchard and a film fit a screen of any width" {
  set_time_limit(120s)
  tab = open_still(each("/?copy=1", "/?copy=99000&view=film"))
  for width in [280, 320, 340, 600, 992, 993, 1200, 1201, 1920] {
    tab.resize(width, 700)
    expect not tab.overflows_horizontally(css("html, .desk, .paper"))
  }
}

test "the page survives someone who presses anything" {
  set_time_limit(240s)
  tab = open_still("/", frame_rate: 2)
  tab.run_random_steps(40)
}
