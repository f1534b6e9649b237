#!/bin/sh
# Follows README.md as a new user would, from adding the package to releasing a program with it.
# The package's own proofs don't show that this works: they prove a private function where it's
# called, and a program that adds the package may judge that function alone.
set -eu

# A new user has no proofs from earlier runs.
cache=$(mktemp -d)
trap 'rm -rf "$cache"' EXIT

STET_CACHE=$cache sh test/install.sh --release
