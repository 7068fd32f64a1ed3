# Helpers for the scripts that try the package as a user would. Source this from the package's top.

package=$PWD
work=$(mktemp -d)
trap 'rm -rf "$work"' EXIT

# Prints the fenced block that comes after this comment in README.md, and fails if there's none.
readme_block() {
  awk -v comment="<!-- $1 -->" '
    $0 == comment { is_next = 1 }
    is_next && /^```/ { if (is_inside) exit; is_inside = 1; next }
    is_inside' "$package/README.md" |
    grep '' || { echo "README.md has no block after <!-- $1 -->" >&2; exit 1; }
}

# Makes a project that has added the package under each of the given names, and prints its folder.
project_with() {
  cd "$(mktemp -d "$work/project.XXXXXX")"
  head -n 1 "$package/package.stet" > package.stet
  for name in "$@"; do
    stet add "$package" "$name" > add.log 2>&1 || { cat add.log >&2; exit 1; }
  done
  pwd
}

# Moves to a fresh copy of such a project, which is quicker than adding the package again.
start_from() {
  cd "$(mktemp -d "$work/program.XXXXXX")"
  cp -R "$1/." .
  mkdir src
}

# Shows the program that went wrong, with what its build printed, and ends the script.
give_up() {
  echo "$1"
  tail -n +1 package.stet src/main.stet build.log
  exit 1
}

expect_output() {
  stet build src/main.stet -o program > build.log 2>&1 || give_up "the program didn't build"
  output=$(./program 2>&1) || give_up "the program failed with: $output"
  [ "$output" = "$1" ] || give_up "expected $1, but got $output"
}

expect_refusal() {
  if stet build src/main.stet -o program > build.log 2>&1; then
    give_up "the program built, but should have been refused with: $1"
  fi
  grep -qF "$1" build.log || give_up "the program should have been refused with: $1"
}
