import ./fate { fate_of }
import ./will { Comma }

test "every story runs forty years, in order" (id: u32, comma: Comma) {
  fate = fate_of(id, comma)
  years = scenes(fate).map(scene => year(fate, scene))
  expect years.first() == 1888 and years.last() == 1928
  expect years == years.sorted()
}

test "nobody is given a room twice, or given one that they inherited" (id: u32, comma: Comma) {
  fate = fate_of(id, comma)
  homestead = homestead_after(fate, scenes(fate))
  everyone = homestead.heirs + homestead.guests
  expect Set.of(everyone).size == everyone.size
}

test "the dead turn nobody away, and only a lost tree is replanted" (id: u32, comma: Comma) {
  story = scenes(fate_of(id, comma))
  expect not (story.has(:funeral) and story.has(:turned_away))
  expect story.has(:pear_lost) or not story.has(:replanting)
}

test "the same weather and the same stranger come wherever the comma is" (
  id: u32,
  one: Comma,
  other: Comma,
) {
  (first, second) = (fate_of(id, one), fate_of(id, other))
  expect first.stranger == second.stranger
  expect first.peril == second.peril or first.peril == :debt or second.peril == :debt
}

test "most of a thousand farms with the same heirs have a plot of their own" (comma: Comma) {
  fates = List.filled_by(1000, id => fate_of(id, comma))
  plots = Set.of(
    fates.map(
      fate => (
        scenes(fate),
        fate.steward,
        fate.venture,
        fate.wanderer,
        fate.romance,
        fate.peril,
        fate.replants,
      )
    )
  )
  expect plots.size > 850
}

test "the homestead shows only what has happened so far" {
  fate = fate_of(0, :after_lee)
  played: List<Scene> = [:venture, :room_given(:lee), :pear_lost, :failure, :replanting]
  expect homestead_after(fate, played[..1])
    == Homestead { heirs: [:mary_ann_lee, :rose], has_venture: true }
  expect homestead_after(fate, played[..3]).pear_tree == :stump
  expect homestead_after(fate, played)
    == Homestead { heirs: [:mary_ann_lee, :rose], guests: [:lee], pear_tree: :sapling }
}
