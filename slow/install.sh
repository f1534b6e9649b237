#!/bin/sh
# Follows README.md as a new user would, from adding the package to releasing a program with it.
# The package's own proofs don't show that this works: they prove a private function where it's
# called, and a program that adds the package may judge that function alone.
set -eu

package=$PWD
work=$(mktemp -d)
trap 'rm -rf "$work"' EXIT

# A new user has no proofs from earlier runs.
export STET_CACHE="$work/cache"

# Runs a command that has to end with status 0, and report nothing wrong.
succeeds() {
  status=0
  "$@" >"$work/log" 2>&1 || status=$?
  if [ "$status" -ne 0 ] || grep -qE 'error|NOT PROVED|NOT READY' "$work/log"; then
    cat "$work/log"
    echo "$* didn't go cleanly, and ended with status $status"
    exit 1
  fi
}

name=$(sed -n 's/.*`stet add DIR \([^`]*\)`.*/\1/p' README.md)

succeeds stet new "$work/app" tool empty
cd "$work/app"
succeeds stet add "$package" "$name"
succeeds stet prove deps

# The example's comments show what it prints.
sed -n '/^```stet$/,/^```$/p' "$package/README.md" | grep -v '^```' >src/main.stet
sed -n 's|^ *Console\.print(.*)  // ||p' src/main.stet >"$work/shown"
succeeds stet release
out/main >"$work/printed"
diff "$work/shown" "$work/printed"
