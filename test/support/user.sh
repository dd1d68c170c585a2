# Does what a user of the package would, in a folder outside this project. Whether that works can
# depend on the user's own types, so no test inside the project can stand in for it.
set -eu

package=$PWD
work=$(mktemp -d)
trap 'rm -rf "$work"' EXIT

# Runs a command, and shows what it printed only if it fails.
quietly() {
  "$@" > "$work/log" 2>&1 || { cat "$work/log"; echo "FAILED in $(basename "$PWD"): $*"; exit 1; }
}

# expect_output WANTED COMMAND...
expect_output() {
  wanted=$1
  shift
  got=$("$@")
  [ "$got" = "$wanted" ] || { echo "FAILED in $(basename "$PWD"): got $got, not $wanted"; exit 1; }
}

# start NAME STARTER...: makes a project, and goes into it.
start() {
  mkdir "$work/$1"
  cd "$work/$1"
  shift
  quietly stet new . "$@"
}

# release_program NAME OUTPUT: releases the program on standard input, which has to print OUTPUT.
release_program() (
  start "$1" tool empty
  cat > src/main.stet
  quietly stet add "$package" local/jointed
  quietly stet release
  expect_output "$2" out/main
)

# release_library NAME CALL OUTPUT: releases the library on standard input for Python, where CALL
# has to give OUTPUT. Then adds the library to a new program.
release_library() (
  start "$1" package empty --name route
  cat > route.stet
  quietly stet add "$package" local/jointed
  quietly stet release --lib python route.stet -o dist
  python3 -m zipfile -e dist/*.whl "$work/$1-wheel"
  expect_output "$3" env PYTHONPATH="$work/$1-wheel" python3 -c "from stet_route import *; print($2)"

  start "$1-user" tool empty
  quietly stet add "$work/$1" local/route
)
