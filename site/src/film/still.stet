// A still of the whole farm in 1928, from the grave by the lane to the paddock.
import browser
import ../rules/fate { Fate }
import ../rules/story
import ../tints
import ./farmhouse
import ./ink { Pen }
import ./landscape
import ./pear_tree
import ./staging
import ./ventures

// Its size in pixels, which are each two of the film's units.
pub const width = 620
pub const height = 240

pub fn draw(pen: Pen, fate: Fate) {
  ending = story.ending(fate)
  tint = tints.of_reading(fate.comma)
  pen.set_transform(0.5, 0, 0, 0.5, 283, 212)
  landscape.draw_distance(pen, tint, 0.92, 0.0)
  landscape.draw_ground(pen)
  if ending.has_venture { ventures.draw(pen, fate.venture, 0.0, false, 0.0) }
  if ending.has_grave { landscape.draw_grave(pen, staging.grave) }
  pear_tree.draw(pen, ending.pear_tree)
  farmhouse.draw(pen, ending, tint)
}

// The same in words, for someone who can't see it.
pub fn description(fate: Fate) -> Text {
  ending = story.ending(fate)
  tree = match ending.pear_tree {
    :standing => "the pear tree"
    :stump => "a stump"
    :sapling => "a sapling"
  }

  "The farm in {story.last_year}, with {tree} and {ending.heirs.size + ending.guests.size} lamps"
}
