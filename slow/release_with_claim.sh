#!/bin/sh
# Releases programs that have a claim of their own, as a user would, and runs them.
#
# Such a release proves the package's claims again, for the user's type, and without proofs/found/.
# That takes minutes in all, so run this by hand from the project's top after you change a proof.
set -eu

package=$PWD
projects=$(mktemp -d)
trap 'rm -rf "$projects"' EXIT

fail() {
  cat log
  echo "$1"
  exit 1
}

# Its arguments are how two names compare, and the calls whose last result is printed, which is 0.
release() {
  cd "$(mktemp -d "$projects/XXXXXX")"
  stet new . tool empty > log 2>&1 || fail "couldn't create a project"
  stet add "$package" local/versioned_array > log 2>&1 || fail "couldn't add the package"
  cat > src/main.stet <<END
import bytes { Bytes }
import local/versioned_array { VersionedArray }

type Name { text: Text }

Name is Bytes

Name is Equal {
  fn equals(self, other: Name) -> Bool { $1 }
}

fn cap(n: Int) -> Int {
  claim result <= 3

  min(n, 3)
}

fn use_names(edit names: VersionedArray<Name>) -> Int {
  $2
}

fn main() {
  var names = VersionedArray<Name>.new()
  names.push(Name { text: "a" })
  _ = names.commit()
  removed = use_names(edit names)
  Console.print("{cap(removed)}")
}
END
  stet accept > log 2>&1 || fail "couldn't record the saved types"
  stet release > log 2>&1 || fail "a program can't be released with \`$1\` and \`$2\`"
  out/main > log
  [ "$(cat log)" = 0 ] || fail "the answer is wrong with \`$1\` and \`$2\`"
}

every_call='names.pin(1)
  names.set(0, Name { text: "A" })
  names.push(Name { text: "b" })
  _ = names.pop()
  names.prune_before(names.commit())
  names = VersionedArray<Name>.load(names.save())
  _ = (names.get(0), names.to_list(), names.versions(), names.is_pinned(1))
  _ = (names.at(1).get(0), names.at(1).to_list(), names.history(0))
  names.unpin(1)
  changed = names.diff(1, 2)
  changed.size + names.prune()'

for equals in '@text.equals_no_case_ascii(other.text)' \
  '@text.lower_ascii() == other.text.lower_ascii()'; do
  release "$equals" 'names.prune()'
  release "$equals" 'names.prune_before(1)'
  release "$equals" "$every_call"
done
