#!/bin/sh
# Releases a program that has a claim of its own, as a user would, and runs it.
#
# Such a release proves the package's claims again, for the user's type. A proof that passes in this
# project can still fail there, where it has no proofs/found/ and less may be taken for granted.
set -eu

# How two names compare, and the calls to make. The last one has to give 0.
equals=${1:-'@text.equals_no_case_ascii(other.text)'}
calls=${2:-'names.prune()'}
echo "Releasing with \`$equals\` and \`$calls\`"

. test/support/scratch_project.sh

cat > src/main.stet <<END
import bytes { Bytes }
import local/versioned_array { VersionedArray }

type Name { text: Text }

Name is Bytes

Name is Equal {
  fn equals(self, other: Name) -> Bool { $equals }
}

fn cap(n: Int) -> Int {
  claim result <= 3

  min(n, 3)
}

fn use_names(edit names: VersionedArray<Name>) -> Int {
  $calls
}

fn main() {
  var names = VersionedArray<Name>.new()
  names.push(Name { text: "a" })
  _ = names.commit()
  removed = use_names(edit names)
  Console.print("{cap(removed)}")
}
END

stet accept > log 2>&1 || fail "couldn't record the saved types"
stet release > log 2>&1 || fail "a program with a claim can't be released"
out/main > log
[ "$(cat log)" = 0 ] || fail "the program's answer is wrong"
