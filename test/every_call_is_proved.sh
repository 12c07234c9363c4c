#!/bin/sh
# Fails if `make_call`, in proved.stet, leaves out one of the package's public calls.
#
# Nothing would then prove that the call can't panic or run forever, or prove its claims for Text
# and F64.
set -eu

body=$(sed -n '/^fn make_call</,/^}/p' proved.stet)

# Each becomes the text that calls it there.
calls=$(sed -En '
  s/^(pub|export) (inline )?fn VersionedArray\.(new|load)[(<].*/VersionedArray<T>.\3(/p
  s/^(pub|export) (inline )?fn VersionedArray\.([a-z0-9_]+).*/array.\3(/p
  s/^(pub|export) (inline )?fn Snapshot\.([a-z0-9_]+).*/array.at(a).\3(/p
  s/^(pub|export) (inline )?fn ([A-Za-z0-9_]+\.)?([a-z0-9_]+).*/\4(/p
' versioned_array.stet)
[ -n "$calls" ] || { echo "found no public calls"; exit 1; }

status=0
for call in $calls; do
  case $body in
    *"$call"*) ;;
    *) echo "make_call in proved.stet has no $call)"; status=1 ;;
  esac
done

exit $status
