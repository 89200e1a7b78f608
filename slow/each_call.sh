#!/bin/sh
# A game proves and releases whichever calls it uses. This tries each call alone, each with `draw`,
# and all but each. It takes some minutes, so run it by hand, from the package's folder.
set -eu
. test/support/game.sh
. test/support/calls.sh

release_game_with
for call in $every_call; do
  release_game_with "$call"
  [ "$call" = draw ] || release_game_with "$call" draw
  release_game_with $(echo "$every_call" | grep -vx "$call")
done

# The game can also prove all of the package's claims, and not just those that it relies on.
quietly stet prove deps --fresh
