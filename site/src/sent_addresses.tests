// An address has only a copy's number and some moves, and the page works out the rest. So these
// tests pin the rest as it was first published. If one fails, addresses that people have already
// sent would show other lives. Undo the change, unless that's what you mean to do.
import fnv
import test_tabs { css }
import ./clerks
import ./driving { choice_counts, heirs, open_still }
import ./orchard/planting
import ./rules/fate { Fate, fate_of }
import ./rules/people { Person }
import ./rules/story
import ./rules/will { Comma }

// FNV's results are the same in every release of Stet.
fn fingerprint(describe: fn(Int) -> Text) -> Text {
  var hash = fnv.hash_64("")
  for id in 0..100_000 { hash = fnv.hash_64("{describe(id)};", earlier: hash) }

  hash.hex(16)
}

fn name(person: Person?) -> Text { person?.name else "nobody" }

// What happens and when. The cards' wording isn't pinned, so that it can be polished.
fn life(fate: Fate) -> Text {
  years = story.scenes(fate).map(scene => "{story.year(fate, scene)}").join(" ")
  "{fate.steward.name} {fate.venture.name} {fate.prospers} {fate.wanderer.name} "
    + "{name(fate.lodger)} {fate.romance.name} {fate.peril.name} {name(fate.rescuer)} "
    + "{name(fate.stranger)} {fate.steward_dies} {fate.homecoming.name} {fate.replants} {years}"
}

// The sources come out of the layout's floating-point sums, so reshaping a tree changes them.
test "every copy has the source that it was published with" {
  sources = planting.plant().lineage.sources
  expect fingerprint(id => "{sources[id]}") == "3efb6971dcc203b9"
}

test "every clerk leaves the comma where it was published" {
  as_copied = clerks.as_copied().commas
  expect fingerprint(id => as_copied[id].follows) == "8403418df5a7e019"
}

test "every farm has the three lives that it was published with" {
  set_time_limit(120s)
  expect Comma.all.map(comma => fingerprint(id => life(fate_of(id, comma))))
    == ["1cca756914c72408", "6d32d4cfb945304d", "1e30196aaa6a64dd"]
}

// The tests above run as native code, and this one runs the JavaScript that a visitor gets.
test "an address that was sent opens the same farm, in the same orchard" with test_tabs {
  tab = open_still("/?copy=77777&view=orchard&moved=7.Ann_77454.Mary")
  expect tab.is_visible("Drag the comma. 31 copies descend from this one.")
  expect tab.count(css(".bead")) == 13 and tab.is_visible("Copy No. 77,741")
  expect heirs(tab) == ["Mary", "Ann Lee", "Rose"]
  expect choice_counts(tab)
    == ["17,296", "29,682", "53,022", "46,139", "57,134", "20,035", "48,200"]
}
