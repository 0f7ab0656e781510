// The hundred thousand copies, where their commas are now, and which one is on the desk.
import ../orchard/planting
import ../orchard/ripple { Ripple }
import ../rules/census
import ../rules/commas as punctuation { Move }
import ../rules/will { Comma }
import ./memory
import ./motion

// These were picked by eye. The orchard is mostly silver, and nine trees descend from that copy.
pub const clerks_seed = 3
const first_choice = 6

pub var orchard = planting.plant()
var as_copied = punctuation.as_copied(@orchard.lineage, clerks_seed)
pub var commas = copy @as_copied
pub var chosen = first_choice

// The bare trees come into leaf when the page opens. A copy has appeared if its reach is within
// this.
pub var grown = 0.0

pub var last_change: Ripple? = none
pub var ripple_progress = 0.0
pub var news = ""

// The films and the filters both read this list.
pub live fates = census.fates_of(@commas)

pub live comma = @commas[@chosen]
pub live moves = punctuation.moves_between(@orchard.lineage, @as_copied, @commas)

// People count copies from 1.
pub fn number(id: Int) -> Text { "No. {(id + 1).with_commas()}" }

pub fn choose(id: Int) { @chosen = id }

pub fn move_comma(move: Move) {
  claim before memory.keep(_) { change_to called }
  claim after change_to(_) returned _ { memory.keep called }

  if move.to != @commas[move.id] {
    change_to(punctuation.moved(@orchard.lineage, @commas, move))
    memory.keep(@moves)
  }
}

// The moves that the page opens with are shown and counted as one change, and aren't remembered.
pub fn open_with(made: [Move]) {
  after = punctuation.moved_in_turn(@orchard.lineage, @commas, made)
  if after != @commas { change_to(after) }
}

pub fn bring_back() {
  open_with(memory.recall(@commas.size))
  if not @moves.is_empty() { @news = welcome(@moves.size) }
}

table welcome(move_count: Int) -> Text {
  1    => "Your moved comma is where you left it."
  else => "Your {move_count.with_commas()} moved commas are where you left them."
}

pub fn put_all_back() {
  change_to(@as_copied)
  memory.keep(@moves)
}

fn change_to(take after: List<Comma>) {
  before = replace(edit @commas, after)
  change = Ripple(@orchard.plots, before, @commas)
  @news = "The lamps changed in {change.lamp_count.with_noun("house", "houses")}."
  @last_change = change
  spread_news()
}

action spread_news() {
  restart if running

  @ripple_progress = 0.0
  await motion.over(1.6, share => @ripple_progress = share)
  @last_change = none
  await sleep(4s)
  @news = ""
}

task grow {
  furthest = @orchard.plots.map(plot => plot.reach).max() else panic("an orchard has a first copy")
  await motion.over(3.5, share => @grown = share * furthest)
}
