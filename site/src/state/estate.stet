// The hundred thousand copies, where their commas are now, and which one is on the desk.
import ../orchard/planting
import ../orchard/ripple { Ripple }
import ../rules/census
import ../rules/commas as punctuation { Move }
import ../rules/will { Comma }
import ./drag
import ./memory
import ./news

// These were picked by eye. The orchard is mostly silver, and nine trees descend from that copy.
pub const clerks_seed = 3
const first_choice = 6

pub var orchard = planting.plant()
var as_copied = punctuation.as_copied(@orchard.lineage, clerks_seed)
pub var commas = copy @as_copied
pub var chosen = first_choice

// The films and the filters both read this list.
pub live fates = census.fates_of(@commas)

pub live comma = @commas[@chosen]
pub live moves = punctuation.moves_between(@orchard.lineage, @as_copied, @commas)

// People count copies from 1.
pub fn number(id: Int) -> Text { "No. {(id + 1).with_commas()}" }

pub fn choose(id: Int) {
  // The sentence that's being dragged leaves the desk, so it can never be let go.
  if id != @chosen { drag.call_off() }
  @chosen = id
}

pub fn move_comma(move: Move) {
  claim before memory.keep(_) { change_to called }
  claim after change_to(_) returned _ { memory.keep called }

  if move.to == @commas[move.id] { return }
  change_to(punctuation.moved(@orchard.lineage, @commas, move))
  memory.keep(@moves)
  drag.start_again_from_here()
}

pub fn put_all_back() {
  change_to(@as_copied)
  memory.keep(@moves)
  drag.start_again_from_here()
}

// This is for a drag, which may yet be called off.
pub fn move_without_remembering(move: Move) {
  if move.to != @commas[move.id] {
    change_to(punctuation.moved(@orchard.lineage, @commas, move))
  }
}

// The moves that the page opens with are shown and counted as one change, and aren't remembered.
pub fn open_with(made: [Move]) {
  after = punctuation.moved_in_turn(@orchard.lineage, @commas, made)
  if after != @commas { change_to(after) }
}

pub fn bring_back() {
  open_with(memory.recall(@commas.size))
  if not @moves.is_empty() { news.welcome_back(@moves.size) }
}

fn change_to(take after: List<Comma>) {
  before = replace(edit @commas, after)
  news.announce(Ripple(@orchard.plots, before, @commas))
}
