# Sourced from the package's top. It moves to a new project that has added the package, as a user's
# would, and removes that when the script ends.

package=$PWD
project=$(mktemp -d)
trap 'rm -rf "$project"' EXIT
cd "$project"

# Ends the script, and shows what the last command wrote to the file `log`.
fail() {
  cat log
  echo "$1"
  exit 1
}

stet new . tool empty > log 2>&1 || fail "couldn't create a project"
stet add "$package" local/versioned_array > log 2>&1 || fail "couldn't add the package"
