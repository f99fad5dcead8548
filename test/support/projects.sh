# Helpers for scripts that add the package to new projects, as a user would. End with `exit $status`.
#
# An importer's release proves the package's `proved require` lines and type claims again, along with
# the lemmas behind them. It takes less for granted than `stet prove` does here, so only a separate
# project shows that they pass.

package=$PWD
projects=$(mktemp -d)
trap 'rm -rf "$projects"' EXIT
status=0

fail() {
  echo "FAILED: $1" >&2
  status=1
}

# Runs stet in the current project, and shows its output only if it fails.
passes() {
  stet "$@" >"$projects/log" 2>&1 || {
    fail "stet $* in $name"
    cat "$projects/log" >&2
  }
}

# Prints one of README.md's blocks of code, given its language and which of those it is, from 1.
readme_block() {
  awk -v fence='```'"$1" -v wanted="$2" '
    /^```/ { inside = $0 == fence && ++seen == wanted; next }
    inside' "$package/README.md"
}

# Makes a project with this name, whose program is on standard input, and adds the package.
imports() {
  name=$1
  cd "$projects"
  passes new "$name" tool empty
  cd "$name"
  cat >src/main.stet
  passes add "$package" you/sparetags
}

# Does that, and releases it. With `saves_a_file` after the name, the project first allows the files
# that the program itself names.
releases() {
  imports "$1"
  if [ "${2-}" = saves_a_file ]; then passes needs src/main.stet --fix; fi
  passes release
}

# Checking the current project warns of nothing, such as a guard in the package that isn't proved.
# With `of_the_package`, the program may have unproved guards of its own.
has_no_warnings() {
  if [ "${1-}" = of_the_package ]; then unwanted='^deps/'; else unwanted='warning:'; fi
  passes check -v
  if grep "$unwanted" "$projects/log" >&2; then fail "checking $name gives warnings"; fi
}

# The program that was just released prints exactly what's on standard input.
prints() {
  { out/main >"$projects/printed" && diff -u - "$projects/printed"; } || fail "what $name prints"
}
