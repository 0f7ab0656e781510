// What the browser remembers between visits: the moves that lead from the clerks' commas to yours.
// This isn't a `storage.slot`, since that would follow other tabs.
import ../rules/commas { Move }
import ../rules/link

const storage_key = "and-rose.moved"

pub fn keep(moves: [Move]) {
  // If there's no room for these, the earlier ones mustn't come back in their place.
  if moves.is_empty() or not Storage.set(:local, storage_key, link.write_moves(moves)) {
    _ = Storage.set(:local, storage_key, none)
  }
}

pub fn recall(count: Int) -> List<Move> {
  link.read_all_or_none(Storage.get(:local, storage_key) else "", count)
}
