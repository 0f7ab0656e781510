// Which copy was made from which. Copies are counted from 0, which is the first of all.
part proofs/lineage

// A copy is always made from an earlier one. The first has no source, and its entry is unused.
pub type Lineage { pub readonly sources: List<Int> }
  claim @sources.size >= 1
  claim every id in 1..@sources.size { 0 <= @sources[id] < id }

pub fn Lineage.new() -> Lineage { Lineage { sources: [0] } }

pub fn Lineage.count(self) -> Int { @sources.size }

// Returns the id of the new copy.
pub fn Lineage.add_copy_of(edit self, source: Int) -> Int {
  require 0 <= source < @count()
  claim result == old @count() and @sources == old @sources + [source]

  @sources.push(source)
  @sources.size - 1
}

// This is what it means to descend from a copy, for the claims. A copy is in its own line.
pub spec fn Lineage.is_in_line(self, id: Int, ancestor: Int) -> Bool {
  decreases id
  claim if result { ancestor <= id }

  id == ancestor or (0 < id < @sources.size and @is_in_line(@sources[id], ancestor))
}

// For each copy, whether it's `ancestor` or descends from it.
pub fn Lineage.line_of(self, ancestor: Int) -> List<Bool> {
  claim result.size == @count()
  claim every id in 0..@count() { result[id] == @is_in_line(id, ancestor) }

  var line = List<Bool>()
  for id, source in @sources { line.push(id == ancestor or (id > 0 and line[source])) }

  line
}

// For each copy, how many others descend from it.
pub fn Lineage.descendant_counts(self) -> List<Int> {
  claim result.size == @count()
  claim every ancestor in 0..@count() {
    result[ancestor] + 1 == range_list(0, @count()).count(id => @is_in_line(id, ancestor))
  }

  var counts = List.filled(@count(), 0)
  prove every ancestor in 0..@count() { @gathered(ancestor, @count()) == 1 }

  for id in reverse 1..@count() {
    // Each count covers the copies that have been joined to it so far.
    invariant every ancestor in 0..@count() { counts[ancestor] + 1 == @gathered(ancestor, id) }

    counts[@sources[id]] += counts[id] + 1
    prove every ancestor in 0..@count() { counts[ancestor] + 1 == @gathered(ancestor, id) } by {
      gathers_one_more_branch(self, ancestor, id, @count())
    }
  }

  prove every ancestor in 0..@count() {
    @gathered(ancestor, 1) == range_list(0, @count()).count(id => @is_in_line(id, ancestor))
  } by {
    gathers_its_line(self, ancestor)
  }

  counts
}

// The copies that lead from the first to this one, including both.
pub fn Lineage.ancestry(self, id: Int) -> List<Int> {
  require 0 <= id < @count()
  claim result.first() == 0 and result.last() == id
  claim every step in 1..result.size {
    0 < result[step] < @count() and result[step - 1] == @sources[result[step]]
  }

  // These are just the copies whose commas can change this one.
  claim every other: Int { result.has(other) == @is_in_line(id, other) }
  claim terminates

  var path: List<Int> = [id], at = id
  while at > 0 {
    invariant 0 <= at < @count() and path.first() == id and path.last() == at
    invariant every step in 1..path.size {
      0 < path[step - 1] < @count() and path[step] == @sources[path[step - 1]]
    }

    invariant every other: Int {
      @is_in_line(id, other) == (path.has(other) or @is_in_line(at, other))
    }

    at = @sources[at]
    path.push(at)
  }

  path.reversed()
}
