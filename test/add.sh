#!/bin/sh
# Adds the package to a new program, as a user would, and expects no warning about its guards or
# loops. `stet add` tries less than `stet prove` does, so it can report one that's proved here.
set -eu

package=$PWD
program=$(mktemp -d)
trap 'rm -rf "$program"' EXIT
cd "$program"

stet new . tool empty > /dev/null
stet add "$package" local/transcripts > added.txt 2>&1 || { cat added.txt; exit 1; }
cat added.txt
! grep -q -i -E 'unproved|guard|loop' added.txt
