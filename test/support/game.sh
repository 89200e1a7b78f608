# Helpers for the scripts that use the package as a game does, from a project outside this one.
# A script starts in the package's folder.

package=$PWD
work=$(mktemp -d)
trap 'rm -rf "$work"' EXIT

# Makes a new project that has added the package, and goes into it.
new_game() {
  cd "$work"
  rm -rf game
  quietly stet new game tool empty
  cd game
  quietly stet add "$package" mods/scenery
}

# Prints README.md's sample of that number, counting from 1.
sample() {
  awk -v wanted="$1" '/^```/ { inside = /^```stet/ && ++seen == wanted; next } inside' \
    "$package/README.md"
}

# Runs a command, and only shows what it printed if it fails.
quietly() {
  "$@" > "$work/log" 2>&1 || { cat "$work/log"; echo "failed: $*"; exit 1; }
}
