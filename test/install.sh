#!/bin/sh
# Adds the package to a new program, as README.md says. The package's own proofs don't show that
# this works: they prove a private function where it's called, and `stet add` may judge it alone.
set -eu

package=$PWD
work=$(mktemp -d)
trap 'rm -rf "$work"' EXIT

# A new user has no proofs from earlier runs.
export STET_CACHE="$work/cache"

# Runs a command that has to end with status 0, and report nothing wrong.
succeeds() {
  status=0
  "$@" >"$work/log" 2>&1 || status=$?
  if [ "$status" -ne 0 ] || grep -qE 'error|NOT PROVED|NOT READY' "$work/log"; then
    cat "$work/log"
    echo "$* didn't go cleanly, and ended with status $status"
    exit 1
  fi
}

name=$(sed -n 's/.*`stet add DIR \([^`]*\)`.*/\1/p' README.md)

succeeds stet new "$work/app" tool empty
cd "$work/app"
succeeds stet add "$package" "$name"
