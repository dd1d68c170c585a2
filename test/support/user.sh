# Does what a user of the package would, in a folder outside this project. Whether that works can
# depend on the user's own types, so no test inside the project can stand in for it.
#
# The functions that the scripts call take their arguments by name, as in `name=sort`. Each runs in a
# subshell, where `export "$@"` makes those into variables.
set -eu

package=$PWD
work=$(mktemp -d)
trap 'rm -rf "$work"' EXIT

# Runs a command, and shows what it printed only if it fails.
quietly() {
  "$@" > "$work/log" 2>&1 || { cat "$work/log"; echo "FAILED in $(basename "$PWD"): $*"; exit 1; }
}

# expect_output WANTED COMMAND...
expect_output() {
  wanted=$1
  shift
  got=$("$@")
  [ "$got" = "$wanted" ] || { echo "FAILED in $(basename "$PWD"): got $got, not $wanted"; exit 1; }
}

# start NAME STARTER...: makes a project, and goes into it.
start() {
  mkdir "$work/$1"
  cd "$work/$1"
  shift
  quietly stet new . "$@"
}

# Releases the program on standard input, and runs it.
#   name    its project's folder, which a failure is reported under
#   prints  what it has to print
release_program() (
  export "$@"
  start "$name" tool empty
  cat > src/main.stet
  quietly stet add "$package" local/jointed
  quietly stet release
  expect_output "$prints" out/main
)

# Releases the library on standard input for Python, calls it, and then adds it to a new program.
#   name     its project's folder, which a failure is reported under
#   call     the call, in Python
#   returns  what that has to return, as Python prints it
release_library() (
  export "$@"
  start "$name" package empty --name route
  cat > route.stet
  quietly stet add "$package" local/jointed
  quietly stet release --lib python route.stet -o dist
  python3 -m zipfile -e dist/*.whl "$work/$name-wheel"
  expect_output "$returns" \
    env PYTHONPATH="$work/$name-wheel" python3 -c "from stet_route import *; print($call)"

  start "$name-user" tool empty
  quietly stet add "$work/$name" local/route
)
