# Releases users of every edit, whose values are made by the functions in kinds.stet.in.
#
# `program_with_every_edit` and `library_with_every_edit` take the same arguments:
#   name        the project's folder, which a failure is reported under
#   kinds       a line for each choice of item, joint and key to try, as in `every_kind`
#   strictness  optionally, a `must` line for the top of the user's file
. test/support/user.sh

# Every kind is an item once and a joint once, and a key if it's Ordered.
every_kind="\
  item: text, joint: float, key: version
  item: float, joint: byte, key: tuple
  item: byte, joint: list, key: array
  item: list, joint: lists, key: usd
  item: lists, joint: array, key: name
  item: array, joint: tuple, key: frozen
  item: tuple, joint: optional, key: lists
  item: optional, joint: map, key: list
  item: map, joint: deque, key: byte
  item: deque, joint: frozen, key: float
  item: frozen, joint: leg, key: text
  item: leg, joint: folder, key: text
  item: folder, joint: parcel, key: text
  item: parcel, joint: name, key: text
  item: name, joint: span, key: text
  item: span, joint: usd, key: text
  item: usd, joint: rule, key: text
  item: rule, joint: nothing, key: text
  item: nothing, joint: version, key: text
  item: version, joint: sequence, key: text
  item: sequence, joint: tree, key: text
  item: tree, joint: text, key: text"

# Prints the code of `works`, which makes every edit with each line of $kinds.
print_works() {
  printf '%s\n\n' "${strictness-}"
  cat test/support/every_edit.stet.in
  echo
  cat test/support/kinds.stet.in
  printf '\nfn works() -> Bool {\n  true\n'
  echo "$kinds" | while read -r line; do echo "    and use_every_edit($line)"; done
  echo '}'
}

program_with_every_edit() (
  export "$@"
  release_program name="$name" prints=true <<STET
$(print_works)

fn main() { Console.print("{works()}") }
STET
)

library_with_every_edit() (
  export "$@"
  release_library name="$name" call='it_works()' returns=True <<STET
pub module

$(print_works)

export fn it_works() -> Bool { works() }
STET
)
