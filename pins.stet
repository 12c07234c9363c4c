// Counts the pins on each version.
part of commits

pub fn Commits.pin_count(self, version: Int) -> Int { @pins.get(version) else 0 }

internal fn Commits.pin(edit self, version: Int) {
  proved require @at(version) is not none
  claim @repins(old self, version, 1)

  @pins[version] = count_up(@pin_count(version))
}

internal fn Commits.unpin(edit self, version: Int) {
  proved require @pin_count(version) > 0
  claim @repins(old self, version, -1)

  count = @pin_count(version)
  if count > 1 {
    @pins[version] = count - 1
  } else {
    _ = @pins.swap_remove(version)

    // No prune would look at this survivor again otherwise.
    if 0 <= version < @first_recent {
      @to_recheck = @to_recheck.joined(VersionRange { since: version, until: version + 1 })
    }
  }
}

// The claims above are written in terms of these definitions.

pub spec fn Commits.has_same_pins(self, before: Commits) -> Bool { identical(@pins, before.pins) }

// One version's count of pins has changed by this much. The other counts and the commits haven't.
pub spec fn Commits.repins(self, before: Commits, version: Int, change: Int) -> Bool {
  identical(self, Commits { ..before, pins: @pins, to_recheck: @to_recheck }) and every other: Int {
    @pin_count(other) == before.pin_count(other) + if other == version { change } else { 0 }
  }
}
