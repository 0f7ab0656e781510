// Why `descendant_counts` is right. It joins each copy to its source, beginning with the last, and
// at each step a copy's count covers those that have been joined to it so far.
part of lineage

// Whether `id` leads back to `ancestor` when only the copies from `joined` on have a source.
spec fn Lineage.leads_to(self, id: Int, ancestor: Int, joined: Int) -> Bool {
  decreases id
  claim if result { ancestor <= id }

  id == ancestor
    or (0 < id < @sources.size and joined <= id and @leads_to(@sources[id], ancestor, joined))
}

spec fn Lineage.gathered_among(self, size: Int, ancestor: Int, joined: Int) -> Int {
  range_list(0, size).count(id => @leads_to(id, ancestor, joined))
}

spec fn Lineage.gathered(self, ancestor: Int, joined: Int) -> Int {
  @gathered_among(@count(), ancestor, joined)
}

proof fn joining_adds_one_way(lineage: Lineage, id: Int, ancestor: Int, branch: Int) {
  require 0 < branch < lineage.count(), 0 <= id < lineage.count()
  decreases id
  claim Int(lineage.leads_to(id, ancestor, branch))
    == Int(lineage.leads_to(id, ancestor, branch + 1))
      + Int(ancestor == lineage.sources[branch] and lineage.leads_to(id, branch, branch + 1))

  if id > 0 {
    joining_adds_one_way(lineage, lineage.sources[id], ancestor, branch)
  }
}

proof fn gathers_one_more_branch(lineage: Lineage, ancestor: Int, branch: Int, size: Int) {
  require 0 < branch < lineage.count(), 0 <= size <= lineage.count()
  decreases size
  claim lineage.gathered_among(size, ancestor, branch)
    == lineage.gathered_among(size, ancestor, branch + 1)
      + if ancestor == lineage.sources[branch] {
        lineage.gathered_among(size, branch, branch + 1)
      } else {
        0
      }

  if size > 0 {
    gathers_one_more_branch(lineage, ancestor, branch, size - 1)
    joining_adds_one_way(lineage, size - 1, ancestor, branch)
  }
}

proof fn gathers_its_line(lineage: Lineage, ancestor: Int) {
  claim lineage.gathered(ancestor, 1)
    == range_list(0, lineage.count()).count(id => lineage.is_in_line(id, ancestor))

  prove every id in 0..lineage.count() {
    lineage.leads_to(id, ancestor, 1) == lineage.is_in_line(id, ancestor)
  }
}
