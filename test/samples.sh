#!/bin/sh
# README.md's click and hover samples work together, in a game that has copied them.
set -eu
. test/support/game.sh

new_game
{ sample 2; sample 3 | grep -v '^import '; echo 'fn main() {}'; } > src/main.stet
cp "$package/test/support/samples.txt" src/main.tests
for helpers in shapes yard; do
  sed 's|^import scenery|import mods/scenery|' "$package/tests/support/$helpers.tests" \
    > "src/$helpers.tests"
done
quietly stet test --thorough
