import test_tabs { BrowserTab, css }
import ../driving {
  Pointer, after_one_move, aim_at, come_back, comma_spot, heirs, hold_comma, open_still, pear_count,
  remembered_key, sentence,
}
import ../vector { Vector }

with test_tabs

test "the heirs follow the comma as it's dragged, before it's let go" {
  set_time_limit(120s)
  tab = open_still("/")
  expect sentence(tab) == "Mary Ann Lee, and Rose"
  expect heirs(tab) == ["Mary Ann Lee", "Rose"]
  tab.hover(css(".comma"))
  tab.pointer_down()
  aim_at(tab, :after_ann)
  expect sentence(tab) == "Mary Ann, Lee and Rose"
  expect heirs(tab) == ["Mary Ann", "Lee", "Rose"]
  far_off_the_paper = Vector(-160.0, -120.0)
  aim_at(tab, :after_mary, off: far_off_the_paper)
  tab.pointer_up()
  aim_at(tab, :after_lee)
  expect sentence(tab) == "Mary, Ann Lee and Rose"
  expect heirs(tab) == ["Mary", "Ann Lee", "Rose"]
  expect tab.texts(css(".left-out span")) == ["Mary Ann", "Lee", "Mary Ann Lee"]
}

test "a drag that's interrupted puts the comma back" {
  set_time_limit(120s)
  tab = open_still("/")
  hold_comma(tab, :after_lee, pointer: :finger)
  aim_at(tab, :after_mary, pointer: :finger)
  expect sentence(tab) == "Mary, Ann Lee and Rose"
  tab.cancel_touch()
  expect sentence(tab) == "Mary Ann Lee, and Rose"
  hold_comma(tab, :after_mary)
  tab.press("escape")
  tab.pointer_up()
  expect sentence(tab) == "Mary Ann Lee, and Rose"
}

test "a drag that's called off keeps an earlier move, and the arrows stop at each end" {
  set_time_limit(120s)
  tab = open_still("/?moved=7.Ann")
  hold_comma(tab, :after_mary)
  expect sentence(tab) == "Mary, Ann Lee and Rose"
  tab.press("escape")
  tab.pointer_up()
  expect sentence(tab) == "Mary Ann, Lee and Rose"
  for _ in 0..2 { tab.press_in("The comma", "right") }
  expect sentence(tab) == "Mary Ann Lee, and Rose"
  for _ in 0..3 { tab.press_in("The comma", "left") }
  expect sentence(tab) == "Mary, Ann Lee and Rose"
}

test "a right click on the sentence moves nothing, and a left click moves the comma there" {
  set_time_limit(120s)
  tab = open_still("/")
  tab.right_click("The comma")
  expect sentence(tab) == "Mary Ann Lee, and Rose" and tab.stored_keys(:local).is_empty()
  tab.click("The comma")
  expect sentence(tab) == "Mary Ann, Lee and Rose"
}

// The places are more than 80 pixels apart.
test "the comma goes to the place that's nearest to the pointer, from either side of it" {
  set_time_limit(120s)
  tab = open_still("/?copy=100000")
  hold_comma(tab, :after_ann)
  for pixels in [-40.0, 40.0] {
    for place in Comma.all {
      aim_at(tab, place, off: Vector(pixels, 0.0))
      expect sentence(tab) == place.sentence
    }
  }
}

test "a second finger neither moves the comma nor lets it go" {
  set_time_limit(120s)
  tab = open_still("/")
  hold_comma(tab, :after_ann, pointer: :finger)
  (from, to) = (comma_spot(tab, :after_mary), comma_spot(tab, :after_lee))
  tab.finger_down("The comma", from.x, from.y, finger: 2)
  tab.finger_move("The comma", to.x, to.y, finger: 2)
  tab.finger_up(finger: 2)
  expect sentence(tab) == "Mary Ann, Lee and Rose" and tab.stored_keys(:local).is_empty()
  tab.finger_up()
  expect pear_count(come_back(tab)) == "46,162"
}

test "the comma is drawn under the pointer until it's let go, or its copy leaves the desk" {
  set_time_limit(120s)
  tab = open_still("/")
  at_rest = tab.bounding_box(css(".comma")).x
  hold_comma(tab, :after_lee)
  held = tab.bounding_box(css(".comma")).x
  aim_at(tab, :after_lee, off: Vector(20.0, 0.0))
  expect (tab.bounding_box(css(".comma")).x - held - 20.0).abs() < 0.1
  expect tab.count(css(".dragging")) == 1
  if each(true, false) { tab.pointer_up() } else { tab.press_in("Copy No. 3", "enter") }
  aim_at(tab, :after_mary)
  expect tab.bounding_box(css(".comma")).x == at_rest and tab.count(css(".dragging")) == 0
}

// Only a touch can be interrupted.
table Ending   | pointer: Pointer {
  escape       | :mouse
  interruption | :finger
  release      | :mouse
}

fn begin_drag(tab: BrowserTab, from: Comma, to: Comma, pointer: Pointer) {
  hold_comma(tab, from, pointer: pointer)
  aim_at(tab, to, pointer: pointer)
}

fn end_drag(tab: BrowserTab, ending: Ending) {
  if ending == :escape { tab.press("escape") }
  if ending == :interruption { tab.cancel_touch() } else { tab.pointer_up() }
}

test "at a friend's address, a drag replaces my commas only if it's let go somewhere new" {
  set_time_limit(120s)
  (ending, last, shown, remembered) = each(
    (Ending.escape, Comma.after_ann, "44,710", "46,162"),
    (:interruption, :after_ann, "44,710", "46,162"),
    (:release, :after_mary, "44,710", "46,162"),
    (:release, :after_ann, "44,805", "44,805"),
  )
  tab = after_one_move()
  tab.visit("/?copy=26&moved=26.Mary")
  begin_drag(tab, :after_mary, :after_ann, ending.pointer)
  expect pear_count(tab) == "44,805"
  aim_at(tab, last, pointer: ending.pointer)
  end_drag(tab, ending)
  expect pear_count(tab) == shown
  expect pear_count(come_back(tab)) == remembered
}

// No tab in these tests shows this comma, so any write at all would replace it.
const mine = "3.Ann"

fn place_shown(tab: BrowserTab) -> Comma {
  Comma.all.first_where(comma => sentence(tab) == comma.sentence) else panic("it has a comma")
}

test "however a drag goes, what's remembered changes only as it's let go somewhere new" {
  set_time_limit(240s)
  ending = each(Ending.escape, :interruption, :release)
  tab = open_still("/?copy=1&moved=1.Lee")
  for from in Comma.all {
    for (first, last) in Comma.all.flat_map(one => Comma.all.map(other => (one, other))) {
      while place_shown(tab) != from {
        tab.press_in("The comma", if Int(place_shown(tab)) < Int(from) { "right" } else { "left" })
      }

      tab.store(:local, remembered_key, mine)
      begin_drag(tab, first, last, ending.pointer)
      expect place_shown(tab) == last and tab.stored(:local, remembered_key) == mine
      end_drag(tab, ending)
      left = if ending == :release { last } else { from }
      as_left = if left == :after_lee { none } else { some("1.{left.follows}") }
      expect place_shown(tab) == left
      expect tab.stored(:local, remembered_key) == if left == from { some(mine) } else { as_left }
    }
  }
}

test "during a drag, a key is part of it, another copy calls it off, and Put back is a change" {
  set_time_limit(120s)
  (control, key, ending, address, remembered) = each<(Text, Text, Ending, Text, Text?)>(
    ("The comma", "home", :escape, "/?copy=21&view=orchard&moved=26.Mary", mine),
    ("The comma", "end", :release, "/?copy=21&view=orchard&moved=26.Mary", mine),
    (
      "The comma",
      "home",
      :release,
      "/?copy=21&view=orchard&moved=21.Mary_26.Mary",
      "21.Mary_26.Mary",
    ),
    ("Copy No. 7", "enter", :release, "/?copy=7&view=orchard&moved=26.Mary", mine),
    (css(".put-back"), "enter", :escape, "/?copy=21&view=orchard", none),
  )
  tab = open_still("/?copy=21&moved=26.Mary")
  tab.store(:local, remembered_key, mine)
  begin_drag(tab, :after_lee, :after_ann, ending.pointer)
  tab.press_in(control, key)
  tab.focus("The comma")
  end_drag(tab, ending)
  expect tab.address() == address and tab.stored(:local, remembered_key) == remembered
}

test "after another change during a drag, the drag goes on from where that left the comma" {
  set_time_limit(120s)
  (control, left, remembered) = each<(Text, Text, Text?)>(
    (css(".put-back"), "Mary Ann Lee, and Rose", none),
    (css(".reading-after_mary .outlook button"), "Mary, Ann Lee and Rose", "7.Mary"),
  )
  tab = open_still("/?sheet=open")
  hold_comma(tab, :after_ann)
  tab.press_in(control, "enter")
  expect sentence(tab) == left
  aim_at(tab, :after_ann, off: Vector(5.0, 0.0))
  expect sentence(tab) == "Mary Ann, Lee and Rose"
  tab.press_in("The comma", "escape")
  expect sentence(tab) == left and tab.stored(:local, remembered_key) == remembered
}
