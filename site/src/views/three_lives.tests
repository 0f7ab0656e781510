import test_tabs { BrowserTab, css }
import ../driving { color_in, open_sheet }
import ../film/farmhouse
import ../rules/people
import ../vector { Vector }
import ../film/still

with test_tabs

// The cells of each row that has this year.
fn cells(tab: BrowserTab, year: Int) -> List<Text> {
  var found = List<Text>()
  for index, shown in tab.texts(css(".lives tbody th")) {
    if shown == "{year}" {
      found += tab.texts(css(".lives tbody tr:nth-child({index + 1}) td"))
    }
  }

  found
}

// One column's years and cards, with those that are shared and without its dashes.
fn column(tab: BrowserTab, comma: Comma) -> List<Text> {
  years = tab.texts(css(".lives tbody th"))
  var told = List<Text>()
  for index, card in tab.texts(css(".lives tbody .shared, .lives tbody .reading-{comma.name}")) {
    if card != "—" { told += [years[index], card] }
  }

  told
}

fn marked(tab: BrowserTab) -> List<Text> { tab.texts(css(".lives [aria-current=true]")) }

test "No. 274's sheet has a row for every part, shares three cards, and has dashes" {
  tab = open_sheet("/?copy=274")
  expect tab.texts(css(".lives [aria-current]"))
    == tab.texts(css(".filters .reading span:not(.count)"))
  expect tab.count(css(".lives tbody tr")) == 16 and marked(tab) == ["Mary Ann Lee, and Rose"]
  expect tab.texts(css(".lives [colspan='3']")) == [
    "A dry August. The rick catches, and the wind is toward the pear tree.",
    "The men go by the gate in fours, singing. Rose gets the harvest in.",
    "Rose takes in a foundling. Rose knows what it is to come at the end of a sentence.",
  ]
  expect cells(tab, 1906).size == 3 and cells(tab, 1906).count(card => card.contains("piano")) == 2
  expect cells(tab, 1901).map(card => card == "—") == [false, true, false]
  expect cells(tab, 1925).map(card => card == "—") == [false, true, true]

  schemes = cells(tab, 1891)
  expect schemes[0].starts_with("Mary has a great scheme. It is sheep. Ann Lee ")
  expect schemes[1].starts_with("Mary Ann has a great scheme. Bees")
    and schemes[1].contains(". Lee ")
  expect schemes[2]
    == "Mary Ann Lee has a great scheme. A racehorse named Codicil, who is certain to win."
}

test "once the comma is moved to a column, that's marked, and the film has just its cards" {
  set_time_limit(120s)
  tab = open_sheet("/?copy={each(274, 7, 100_000)}&view=film")
  for (comma, key) in [(Comma.after_mary, "home"), (:after_ann, "right"), (:after_lee, "end")] {
    promised = column(tab, comma)
    tab.press_in("The comma", key)
    expect tab.texts(css(".program time, .program span")) == promised
    expect marked(tab) == [comma.sentence]
  }
}

// What a still has where the pear tree was, and then the windows of Mary, Mary Ann, Ann Lee, Lee,
// Mary Ann Lee and Rose.
fn still_shown(tab: BrowserTab, comma: Comma) -> Text {
  (trunk, stem) = (Vector(-135.0, -60.0), Vector(-92.3, -22.0))
  panes = people.family.map(who => farmhouse.window_of(who) + Vector(-8.0, 11.0))
  picture = css(".reading-{comma.name} canvas")
  scale = tab.bounding_box(picture).width / F64(still.width)
  colors = ([trunk, stem] + panes).map(
    point => color_in(tab, picture, (point * 0.5 + Vector(283.0, 212.0)) * scale)
  )
  tree = if colors[0] == "dark" {
    "tree"
  } else if colors[1] == "dark" {
    "sapling"
  } else {
    "stump"
  }

  "{tree}: {colors[2..].join(" ")}"
}

test "the pictures have each life's tree and lamps, and follow the chosen copy" {
  tab = open_sheet("/?copy=274")
  tab.resize(1920, 1000)
  expect Comma.all.map(comma => still_shown(tab, comma)) == [
    "sapling: amber dark amber rose rose rose",
    "tree: dark blue dark blue dark rose",
    "stump: dark dark dark rose silver rose",
  ]
  expect tab.name_of(css(".reading-after_mary canvas"))
    == "The farm in 1928, with a sapling and 6 lamps"
  tab.click("Copy No. 1")
  told = Comma.all.filter(comma => column(tab, comma).any(card => card.ends_with("tree stands.")))
  drawn = Comma.all.filter(comma => still_shown(tab, comma).starts_with("tree"))
  expect drawn == told and told != [:after_ann]
}

test "the keyboard goes into the sheet, and comes back to its button" {
  tab = driving.open_still("/")
  for keys in [["down", "escape"], ["shift+tab", "enter"]] {
    tab.press_in("Its three lives", "enter")
    expect tab.is_focused(css(".lives"))
    for key in keys { tab.press(key) }
    expect not tab.is_visible(css(".lives")) and tab.is_focused("Its three lives")
  }
}
