// Which copy was made from which. Copies are counted from 0, which is the first of all.

// A copy is always made from an earlier one. The first has no source, and its entry is unused.
pub type Lineage { pub readonly sources: List<Int> }
  claim @sources.size >= 1
  claim every id in 1..@sources.size { 0 <= @sources[id] < id }

pub fn Lineage.new() -> Lineage { Lineage { sources: [0] } }

pub fn Lineage.count(self) -> Int { @sources.size }

// Returns the id of the new copy.
pub fn Lineage.add_copy_of(edit self, source: Int) -> Int {
  require 0 <= source < @count()

  @sources.push(source)
  @sources.size - 1
}

// This is what it means to descend from a copy, for the claims. A copy is in its own line.
pub spec fn Lineage.is_in_line(self, id: Int, ancestor: Int) -> Bool {
  decreases id

  id == ancestor or (0 < id < @sources.size and @is_in_line(@sources[id], ancestor))
}

// For each copy, whether it's `ancestor` or descends from it.
pub fn Lineage.line_of(self, ancestor: Int) -> List<Bool> {
  claim result.size == @count()
  claim every id in 0..@count() { result[id] == @is_in_line(id, ancestor) }

  var line = List<Bool>()
  for id, source in @sources { line.push(id == ancestor or (id > 0 and line[source])) }

  line
}

// For each copy, how many others descend from it.
pub fn Lineage.descendant_counts(self) -> List<Int> {
  var counts = List.filled(@count(), 0)
  for id in reverse 1..@count() { counts[@sources[id]] += counts[id] + 1 }

  counts
}

// The copies that lead from the first to this one, including both.
pub fn Lineage.ancestry(self, id: Int) -> List<Int> {
  var path: List<Int> = [id], at = id
  while at > 0 {
    at = @sources[at]
    path.push(at)
  }

  path.reversed()
}
