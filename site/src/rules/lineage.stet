// The changes that a draft has had, which tell a later version of it from a different draft.

// A run is the changes that one page makes to one draft in a row. Each has a name of its own.
pub data Lineage { changes_by_run: Map<Text, Int> = Map() }

pub fn Lineage.is_empty(self) -> Bool { @changes_by_run.is_empty() }

// Whether this has every change that `earlier` has. Nothing follows from a draft that has none.
pub fn Lineage.follows(self, earlier: Lineage) -> Bool {
  not earlier.is_empty() and earlier.changes_by_run.all((run, count) => {
    @changes_by_run.get(run) is some(own) and own >= count
  })
}

pub fn Lineage.after_change(self, run: Str) -> Lineage {
  claim @is_empty() or result.follows(self)
  claim not @follows(result)

  var later = self
  later.changes_by_run[run] = (@changes_by_run.get(run) else 0) + 1
  later
}

pub fn Lineage.joined(self, other: Lineage) -> Lineage {
  var both = self
  for run, count in other.changes_by_run {
    both.changes_by_run[run] = max(count, @changes_by_run.get(run) else count)
  }

  both
}
