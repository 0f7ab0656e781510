// The hundred thousand copies, where their commas are now, and which one is on the desk.
import ../orchard/planting
import ../orchard/ripple { Ripple }
import ../rules/census
import ../rules/commas as punctuation { Move }
import ../rules/will { Comma }
import ./memory
import ./news

// These were picked by eye. The orchard is mostly silver, and nine trees descend from that copy.
pub const clerks_seed = 3
const first_choice = 6

pub var orchard = planting.plant()
var as_copied = punctuation.as_copied(@orchard.lineage, clerks_seed)
pub var commas = copy @as_copied
pub var chosen = first_choice

// While a comma is being dragged, this is the move that would take it back to where it began.
var way_back: Move? = none

// The films and the filters both read this list.
pub live fates = census.fates_of(@commas)

pub live comma = @commas[@chosen]
pub live moves = punctuation.moves_between(@orchard.lineage, @as_copied, @commas)

// People count copies from 1.
pub fn number(id: Int) -> Text { "No. {(id + 1).with_commas()}" }

pub fn choose(id: Int) {
  // The sentence that's being dragged leaves the desk, so it can never be let go.
  if id != @chosen { call_off_drag() }
  @chosen = id
}

pub fn move_comma(move: Move) {
  claim before memory.keep(_) { change_to called }
  claim after change_to(_) returned _ { memory.keep called }

  if show(move) { remember() }
}

// A drag shows at once, and isn't remembered until it's let go.
pub fn drag_comma(to: Comma) {
  claim never uses Storage.set

  if @way_back is none { @way_back = Move { id: @chosen, to: @comma } }
  _ = show(Move { id: @chosen, to })
}

pub fn call_off_drag() {
  claim never uses Storage.set

  if @way_back.take() is some(back) { _ = show(back) }
}

pub fn let_go() {
  claim before memory.keep(_) {
    (old @way_back) is some(back) and back.to != (old @commas)[back.id]
  }

  if @way_back.take() is some(back) and back.to != @commas[back.id] { remember() }
}

// Returns false if the comma is there already.
fn show(move: Move) -> Bool {
  if move.to == @commas[move.id] { return false }
  change_to(punctuation.moved(@orchard.lineage, @commas, move))
  true
}

// A drag that's under way can't be called off past this.
fn remember() {
  @way_back = none
  memory.keep(@moves)
}

// The moves that the page opens with are shown and counted as one change, and aren't remembered.
pub fn open_with(made: [Move]) {
  after = punctuation.moved_in_turn(@orchard.lineage, @commas, made)
  if after != @commas { change_to(after) }
}

pub fn bring_back() {
  open_with(memory.recall(@commas.size))
  if not @moves.is_empty() { news.welcome_back(@moves.size) }
}

pub fn put_all_back() {
  change_to(@as_copied)
  remember()
}

fn change_to(take after: List<Comma>) {
  before = replace(edit @commas, after)
  news.announce(Ripple(@orchard.plots, before, @commas))
}
