#!/bin/sh
# Adds the package to a new program, as a user would. `stet add` proves the guards again in its own
# way, and rejects some code that `stet prove` accepts, such as an index inside a closure.
set -e
package=$(cd "$(dirname "$0")/.." && pwd)
work=$(mktemp -d)
trap 'rm -rf "$work"' EXIT
stet new "$work/program" tool empty
cd "$work/program"
stet add "$package" debug/ochiai
