#!/bin/sh
# A game that uses all of the package's calls proves and releases.
set -eu
. test/support/game.sh
. test/support/calls.sh

release_game_with $every_call
