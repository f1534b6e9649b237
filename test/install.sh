#!/bin/sh
# Adds the package to a new program as README.md says, and checks what its example prints.
#
# The gate runs this as it is. It then keeps this machine's cache, so `stet add` only proves what
# has changed since the last run. slow/install.sh gives it an empty cache and --release, which also
# proves the added package again and releases the program.
set -eu

package=$PWD
work=$(mktemp -d)
trap 'rm -rf "$work"' EXIT

# Runs a command that has to end with status 0, and report nothing wrong.
succeeds() {
  status=0
  "$@" >"$work/log" 2>&1 || status=$?
  if [ "$status" -ne 0 ] || grep -qE 'error|NOT PROVED|NOT READY' "$work/log"; then
    cat "$work/log"
    echo "$* didn't go cleanly, and ended with status $status"
    exit 1
  fi
}

name=$(sed -n 's/.*`stet add DIR \([^`]*\)`.*/\1/p' README.md)

succeeds stet new "$work/app" tool empty
cd "$work/app"
succeeds stet add "$package" "$name"

# The example's comments show what it prints.
sed -n '/^```stet$/,/^```$/p' "$package/README.md" | grep -v '^```' >src/main.stet
sed -n 's|^ *Console\.print(.*)  // ||p' src/main.stet >"$work/shown"

if [ "${1-}" = --release ]; then
  succeeds stet prove deps
  succeeds stet release
  example=out/main
else
  example=$work/example
  succeeds stet build --dev -o "$example"
fi

"$example" >"$work/printed"
diff "$work/shown" "$work/printed"
