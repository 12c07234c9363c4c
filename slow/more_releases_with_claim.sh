#!/bin/sh
# Runs test/release_with_claim.sh with two kinds of `equals`, and with each prune and every call.
#
# That takes minutes in all, so run it by hand from the project's top after you change a proof.
set -eu

every_call='names.pin(1)
  names.set(0, Name { text: "A" })
  names.push(Name { text: "b" })
  _ = names.pop()
  names.prune_before(names.commit())
  names = VersionedArray<Name>.load(names.save())
  _ = (names.get(0), names.to_list(), names.versions(), names.is_pinned(1))
  _ = (names.at(1).get(0), names.at(1).to_list(), names.history(0))
  names.unpin(1)
  changed = names.diff(1, 2)
  changed.size + names.prune()'

for equals in '@text.equals_no_case_ascii(other.text)' \
  '@text.lower_ascii() == other.text.lower_ascii()'; do
  test/release_with_claim.sh "$equals" 'names.prune()'
  test/release_with_claim.sh "$equals" 'names.prune_before(1)'
  test/release_with_claim.sh "$equals" "$every_call"
done
