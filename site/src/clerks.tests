// The page's hundred thousand copies, for tests that work out their own answers.
import ./orchard/planting
import ./rules/commas { Move }
import ./rules/lineage { Lineage }
import ./rules/will { Comma }
import ./state/estate

pub data Copies { lineage: Lineage, commas: List<Comma> }

pub fn as_copied() -> Copies {
  descent = planting.plant().lineage
  Copies { lineage: descent, commas: commas.as_copied(descent, estate.clerks_seed) }
}

pub fn Copies.commas_after(self, moves: [Move]) -> List<Comma> {
  var all = copy @commas
  for move in moves { all = commas.moved(@lineage, all, move) }
  all
}
