import test_tabs { BrowserTab, css }
import ../driving { canvas, color_in, open_sheet, open_still }
import ../film/farmhouse
import ../rules/people
import ../vector { Vector }
import ../film/still

with test_tabs

// The cells of each row that has this year.
fn cells(tab: BrowserTab, year: Int) -> List<Text> {
  var found = List<Text>()
  for index, shown in tab.texts(css(".lives tbody th")) {
    if shown == "{year}" {
      found += tab.texts(css(".lives tbody tr:nth-child({index + 1}) td"))
    }
  }

  found
}

// One column's years and cards, with those that are shared and without its dashes.
fn column(tab: BrowserTab, comma: Comma) -> List<Text> {
  years = tab.texts(css(".lives tbody th"))
  var told = List<Text>()
  for index, card in tab.texts(css(".lives tbody .shared, .lives tbody .reading-{comma.name}")) {
    if card != "—" { told += [years[index], card] }
  }

  told
}

fn marked(tab: BrowserTab) -> List<Text> { tab.texts(css(".lives [aria-current=true]")) }

test "No. 274's sheet has a row for every part, shares three cards, and has dashes" {
  set_time_limit(120s)
  tab = open_sheet("/?copy=274")
  expect tab.texts(css(".lives [aria-current]"))
    == tab.texts(css(".filters .reading span:not(.count)"))
  expect tab.count(css(".lives tbody tr")) == 16 and marked(tab) == ["Mary Ann Lee, and Rose"]
  expect tab.texts(css(".lives [colspan='3']")) == [
    "A dry August. The rick catches, and the wind is toward the pear tree.",
    "The men go by the gate in fours, singing. Rose gets the harvest in.",
    "Rose takes in a foundling. Rose knows what it is to come at the end of a sentence.",
  ]
  expect cells(tab, 1906).size == 3 and cells(tab, 1906).count(card => card.contains("piano")) == 2
  expect cells(tab, 1901).map(card => card == "—") == [false, true, false]
  expect cells(tab, 1925).map(card => card == "—") == [false, true, true]

  schemes = cells(tab, 1891)
  expect schemes[0].starts_with("Mary has a great scheme. It is sheep. Ann Lee ")
  expect schemes[1].starts_with("Mary Ann has a great scheme. Bees")
    and schemes[1].contains(". Lee ")
  expect schemes[2]
    == "Mary Ann Lee has a great scheme. A racehorse named Codicil, who is certain to win."
}

test "once the comma is moved to a column, that's marked, and the film has just its cards" {
  set_time_limit(120s)
  tab = open_sheet("/?copy={each(274, 7, 100_000)}&view=film")
  for (comma, key) in [(Comma.after_mary, "home"), (:after_ann, "right"), (:after_lee, "end")] {
    promised = column(tab, comma)
    tab.press_in("The comma", key)
    expect tab.texts(css(".program time, .program span")) == promised
    expect marked(tab) == [comma.sentence]
  }
}

// What a still has where the pear tree was, and then the windows of Mary, Mary Ann, Ann Lee, Lee,
// Mary Ann Lee and Rose.
fn still_shown(tab: BrowserTab, comma: Comma) -> Text {
  (trunk, stem) = (Vector(-135.0, -60.0), Vector(-92.3, -22.0))
  panes = people.family.map(who => farmhouse.window_of(who) + Vector(-8.0, 11.0))
  picture = css(".reading-{comma.name} canvas")
  scale = tab.bounding_box(picture).width / F64(still.width)
  colors = ([trunk, stem] + panes).map(
    point => color_in(tab, picture, (point * 0.5 + Vector(283.0, 212.0)) * scale)
  )
  tree = if colors[0] == "dark" {
    "tree"
  } else if colors[1] == "dark" {
    "sapling"
  } else {
    "stump"
  }

  "{tree}: {colors[2..].join(" ")}"
}

test "the pictures have each life's tree and lamps, and follow the chosen copy" {
  set_time_limit(120s)
  tab = open_sheet("/?copy=274")
  tab.resize(1920, 1000)
  expect Comma.all.map(comma => still_shown(tab, comma)) == [
    "sapling: amber dark amber rose rose rose",
    "tree: dark blue dark blue dark rose",
    "stump: dark dark dark rose silver rose",
  ]
  expect tab.name_of(css(".reading-after_mary canvas"))
    == "The farm in 1928, with a sapling and 6 lamps"
  tab.click("Copy No. 1")
  told = Comma.all.filter(comma => column(tab, comma).any(card => card.ends_with("tree stands.")))
  drawn = Comma.all.filter(comma => still_shown(tab, comma).starts_with("tree"))
  expect drawn == told and told != [:after_ann]
}

test "the keyboard goes into the sheet, and comes back to its button" {
  set_time_limit(120s)
  tab = open_still("/")
  for keys in [["down", "escape"], ["shift+tab", "enter"]] {
    tab.press_in("Its three lives", "enter")
    expect tab.is_focused(css(".lives"))
    for key in keys { tab.press(key) }
    expect not tab.is_visible(css(".lives")) and tab.is_focused("Its three lives")
  }
}

test "on a phone a row's cards are stacked, and each says whose it is" {
  set_time_limit(120s)
  tab = open_still("/?copy=274")
  tab.resize(390, 800)
  tab.tap("Its three lives")
  expect cells(tab, 1901) == [
    "Mary, Ann Lee and Rose Mary gives Mary Ann Lee a room, “until Tuesday.” She does not say which.",
    "Mary Ann, Lee and Rose —",
    "Mary Ann Lee, and Rose Mary Ann Lee gives Lee a room, since it is no fun being grand with nobody to see.",
  ]
  expect cells(tab, 1914)[0].starts_with("In all three lives The men go by")
  box = tab.bounding_box(css(".three-lives"))
  expect box.y > -1.0 and box.y + box.height < 801.0 and box.height > 600.0
}

test "on a phone that's on its side, Close brings the whole film back into view" {
  set_time_limit(120s)
  tab = open_sheet("/?view=film")
  tab.resize(800, 360)
  tab.tap("Close")
  expect tab.bounding_box(canvas()).y > -1.0
}

// The widths include both sides of each change of layout.
test "the sheet never scrolls sideways, and Put back covers none of it" {
  set_time_limit(120s)
  tab = open_sheet("/?copy={each(1, 100_000)}&moved=21.Ann_22.Mary")
  for width in [280, 320, 390, 624, 625, 992, 993, 1200, 1201, 1920] {
    tab.resize(width, 700)
    expect not tab.overflows_horizontally(css("html, .desk, .three-lives, .lives, .lives td"))
    put_back = tab.bounding_box(css(".put-back"))
    expect tab.bounding_boxes(css(".three-lives header > *, .lives"))
      .all(box => not box.overlaps(put_back))
  }
}
