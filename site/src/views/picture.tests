import test_tabs { BrowserTab, css }
import ../driving { color_shown, farm_pixel, film_slider, frame, open_still }
import ../film/farmhouse
import ../film/reel
import ../rules/people { Person }

with test_tabs

const sapling_stem = Vector(-92.3, -22.0)

// Where a point of the farm is on the canvas, in the last frame of a film. The camera is then on
// the yard, 130 units to the left, and has zoomed to 1.45 with the ground 240 units below the
// middle.
fn in_last_frame(tab: BrowserTab, point: Vector) -> Vector {
  frame(tab) / 2.0 + Vector((point.x + 130.0) * 1.45, point.y * 1.45 + 240.0) * film_unit(tab)
}

// The same in the first frame, which is a wide shot.
fn in_first_frame(tab: BrowserTab, point: Vector) -> Vector {
  frame(tab) / 2.0 + Vector(point.x, point.y + 170.0) * film_unit(tab)
}

// The same at the end of a scene in the paddock, which is 430 units to the right.
fn in_paddock(tab: BrowserTab, point: Vector) -> Vector {
  frame(tab) / 2.0 + Vector((point.x - 430.0) * 1.65, point.y * 1.65 + 240.0) * film_unit(tab)
}

// The same in the cameo that's left in the middle when the camera backs out to a fifth of the size.
fn in_cameo(tab: BrowserTab, point: Vector) -> Vector {
  frame(tab) / 2.0 + Vector(point.x, point.y + 170.0) * (0.2 * film_unit(tab))
}

fn film_unit(tab: BrowserTab) -> F64 { frame(tab).x / 1.7 * 0.42 / 300.0 }

// The windows of Mary, Mary Ann, Ann Lee, Lee, Mary Ann Lee and Rose, then the lean-to's, and last
// the place of the pear tree's trunk, which is dark if the tree stands.
fn farm_shown(tab: BrowserTab, locate: fn(BrowserTab, Vector) -> Vector) -> Text {
  panes = (people.family + [Person.clerk]).map(who => farmhouse.window_of(who) + Vector(-8.0, 11.0))
  (panes + [Vector(-135.0, -60.0)]).map(point => color_shown(tab, locate(tab, point))).join(" ")
}

fn cards_say(tab: BrowserTab, words: Str) -> Bool { tab.has_text(css(".program"), words) }

test "a film ends with the lamps and the tree that its cards told of, and so does its cameo" {
  tab = open_still("/?copy=7&view=film&moved=7.Mary")
  expect cards_say(tab, "gives Lee a room") and cards_say(tab, "Rose takes in Mary Ann.")
  expect cards_say(tab, "The pear tree stands.")
  tab.press_in(film_slider, "end")
  expect farm_shown(tab, in_last_frame) == "amber rose amber rose dark rose dark dark"
  tab.click("Back to the orchard")
  expect farm_shown(tab, in_cameo) == "amber rose amber rose dark rose dark dark"
}

test "the sky shows where a pear tree was lost, and a moved comma changes a cameo's lamps" {
  tab = open_still("/?copy=3&view=film")
  expect cards_say(tab, "The pear tree is gone.") and cards_say(tab, "Mary is turned away.")
  tab.press_in(film_slider, "end")
  lonely = "dark dark dark dark silver rose dark silver"
  expect farm_shown(tab, in_last_frame) == lonely
  expect cards_say(tab, "Beside the stump")
  expect color_shown(tab, in_last_frame(tab, sapling_stem)) == "silver"
  tab.click("Back to the orchard")
  tab.press_in("The comma", "left")
  lamps = farm_shown(tab, in_cameo)
  expect lamps.words().list() is [_, "blue", _, "blue", _, "rose", ..]
  tab.press_in("The comma", "right")
  expect farm_shown(tab, in_cameo) == lonely
}

test "a film opens with only the heirs' lamps, and can end with a stranger's lamp and a sapling" {
  tab = open_still("/?copy=35&view=film&moved=35.Lee")
  expect cards_say(tab, "Beside a very young pear tree")
    and cards_say(tab, "remembers a lacemaker,")
  tab.click("Pause")
  expect farm_shown(tab, in_first_frame) == "dark dark dark dark silver rose dark dark"
  tab.press_in(film_slider, "end")
  expect farm_shown(tab, in_last_frame) == "dark dark dark dark silver rose rose silver"
  expect color_shown(tab, in_last_frame(tab, sapling_stem)) == "dark"
  tab.click("Back to the orchard")
  expect farm_shown(tab, in_cameo) == "dark dark dark dark silver rose rose silver"
}

// The colors at the height of a horse's back, and at that of a tower's top.
fn scheme_shown(tab: BrowserTab) -> List<Text> {
  tab.click("Pause")
  tab.type(film_slider, "{reel.card_frame(3) - 10}")
  [-75.0, -190.0].map(y => color_shown(tab, in_paddock(tab, Vector(485.0, y))))
}

test "the paddock has the scheme that the cards told of" {
  tab = open_still("/?copy=35&view=film&moved=35.Lee")
  expect cards_say(tab, "A ruined tower") and scheme_shown(tab) == ["dark", "dark"]
  tab.visit("/?copy=21&view=film")
  expect cards_say(tab, "A racehorse") and scheme_shown(tab) == ["dark", "silver"]
}

test "a speck, and the cameo that it becomes, have their heirs' color unless a filter dims them" {
  set_time_limit(120s)
  tab = open_still("/?copy=26204&moved=26204.Mary")
  speck = farm_pixel(tab, 26_203)
  tab.click("Zoom in")
  tab.click("Zoom in")
  expect color_shown(tab, speck) == "amber"
  tab.click("Mary Ann, Lee and Rose")
  expect color_shown(tab, speck) == "dark"
  tab.press_in("The comma", "right")
  expect color_shown(tab, speck) == "blue"

  tab.click("Zoom in")
  sky = speck - Vector(0.0, 15.0)
  expect color_shown(tab, sky) == "blue"
  tab.press_in("The comma", "left")
  expect color_shown(tab, sky) == "dark"
}
