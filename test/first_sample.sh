#!/bin/sh
# README.md's first sample, as the whole of a game, proves and releases.
set -eu
. test/support/game.sh

new_game
sample 1 > src/main.stet
quietly stet prove
quietly stet release
out/main > "$work/printed"
printf 'ff406040\nffff0000\n' | diff - "$work/printed"
