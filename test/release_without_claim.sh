#!/bin/sh
# Releases programs that have no claims, as a user would, and runs them: one that stores floats, and
# then those in README.md.
#
# A `must` line in one of the package's modules, or a `proved require` on a `pub` function, has each
# user's release prove the package's claims again. That's slow, and may fail for their own type.
set -eu

. test/support/scratch_project.sh

# Its argument is how many places that can panic the release may report.
release() {
  stet release -v > log 2>&1 || fail "a program with no claims can't be released"
  grep -q 'not proved here' log || fail "a user's release has to prove the package's claims"

  # proved.stet shows that these can't fail, but a user's release still reports them.
  places=$(sed -n 's/^Packages can panic in \([0-9]*\) places.*/\1/p' log)
  [ "$places" -le "$1" ] || fail "a user is told of $places places that can panic, where it was $1"
  if grep -q 'may-not-terminate' log; then fail "a user is told that a loop may not end"; fi
}

cat > src/main.stet <<'END'
import local/versioned_array { VersionedArray }

fn main() {
  var array = VersionedArray<F64>.new()
  array.push(1.5)
  array.push(0.0 / 0.0)
  array.push(3.5)
  first = array.commit()
  array.pin(first)
  array.set(0, 2.5)
  _ = array.pop()
  second = array.commit()
  array.prune_before(second)
  array.prune()

  Console.print("{array.at(first).to_list()} {array.at(second).get(0) else 0.0}")
  Console.print("{array.to_list()} {array.get(0) else 0.0}")
  Console.print("{array.diff(first, second)} {array.history(0).size} {array.versions()}")
  array.unpin(first)
}
END

release 28
out/main > log
printf '%s\n' '[1.5, NaN, 3.5] 2.5' '[2.5, NaN] 2.5' '[0, 2] 2 [1, 2]' | cmp -s - log \
  || fail "the program's answers are wrong"

# The same calls again, on an array that has been saved and loaded.
awk '{ print } /prune\(/ { print "  array = VersionedArray<F64>.load(array.save())" }' src/main.stet \
  > reloading
mv reloading src/main.stet
release 40
out/main > log
printf '%s\n' '[1.5, NaN, 3.5] 2.5' '[2.5, NaN] 2.5' '[0, 2] 2 [1, 2]' | cmp -s - log \
  || fail "the loaded array's answers are wrong"

readme_program() {
  sed -n "/^...stet file=$1.stet/,/^}/p" "$package/README.md" | sed 1d > src/main.stet
}

readme_program scores
release 28
out/main > log
printf '%s\n' '[10, 20]' '[10, 25, 30]' '[1, 2]' | cmp -s - log || fail "the scores are wrong"

readme_program live_viewer
release 28
out/main > log
printf '%s\n' '600 versions' '9401: [4700.5]' | cmp -s - log || fail "the live viewer is wrong"

# README.md has one program that saves to a file, and another that replays it.
for program in recorder viewer; do
  readme_program $program
  stet needs src/main.stet --fix > log 2>&1 || fail "the $program can't be given its file"
  release 40
  out/main > log
done

printf '%s\n' '0: []' '1: [1.5]' '2: [1.75, 2.5]' | cmp -s - log || fail "the replay is wrong"
