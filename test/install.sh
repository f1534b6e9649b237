#!/bin/sh
# Adds the package to a new program as README.md says, and checks what its example prints.
#
# This is the quick form of slow/install.sh. It keeps this machine's cache, so `stet add` only
# proves what has changed since the last run, and it makes no release. It adds the package as it is,
# since those proofs are where adding it has failed before.
set -eu

package=$PWD
work=$(mktemp -d)
trap 'rm -rf "$work"' EXIT

# Runs a command that has to end with status 0, and report nothing wrong.
succeeds() {
  if ! "$@" >"$work/log" 2>&1 || grep -qE 'error|NOT PROVED|NOT READY' "$work/log"; then
    cat "$work/log"
    echo "$* didn't go cleanly"
    exit 1
  fi
}

name=$(sed -n 's/.*`stet add DIR \([^`]*\)`.*/\1/p' README.md)

succeeds stet new "$work/app" tool empty
cd "$work/app"
succeeds stet add "$package" "$name"

# The example's comments show what it prints.
sed -n '/^```stet$/,/^```$/p' "$package/README.md" | grep -v '^```' >src/main.stet
sed -n 's|^ *Console\.print(.*)  // ||p' src/main.stet >"$work/shown"
succeeds stet build --dev -o "$work/example"
"$work/example" >"$work/printed"
diff "$work/shown" "$work/printed"
