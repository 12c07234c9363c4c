// The two readable versions that a diff compares.
import ./commits { Commit, Commits, Version }

pub data Span { earlier_version: Version, later_version: Version, earlier: Commit, later: Commit }

pub fn Span.steps(self) -> Int { @later_version - @earlier_version }

pub fn Span.shared_size(self) -> Size { min(@earlier.size, @later.size) }

pub fn Span.larger_size(self) -> Size { max(@earlier.size, @later.size) }

// Returns a size that no version of the span was below. That's 0 if some have been pruned.
pub fn Span.lowest_size(self, readable: Commits) -> Size {
  claim result == 0 or every version in @earlier_version..@later_version + 1 {
    readable.at(version) is some(commit) and result <= commit.size
  }

  var lowest = @earlier.size
  for version in @earlier_version..=@later_version {
    commit = readable.get(version) else return 0
    lowest = min(lowest, commit.size)
  }

  lowest
}
