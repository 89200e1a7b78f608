#!/bin/sh
# README.md's first sample, as the whole of a game, proves and releases.
# It proves with --fresh, since a modder's machine has none of our proofs in its cache.
set -eu
. test/support/game.sh

new_game
sample 1 > src/main.stet
quietly stet prove --fresh
quietly stet release
out/main > "$work/printed"
printf 'ff406040\nffff0000\n' | diff - "$work/printed"
