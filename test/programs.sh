#!/bin/sh
# Releases programs that each use just one edit, and then runs them.
. test/support/user.sh

# Tries a program that connects "b" and "a", and makes one edit.
#   name        its project's folder, which a failure is reported under
#   joint_type  the type of the joints
#   joint       the value of every joint
#   edit        the call to make on the sequence
#   prints      the items and the joints afterwards, and then what the edit returned
program_with_one_edit() (
  export "$@"
  release_program name="$name" prints="$prints" <<STET
import local/jointed { Sequence }

pub data Leg { road: Text, miles: Int }

fn make(_left: Text, _right: read Text?) -> $joint_type { $joint }

fn main() {
  var args = Sequence<Text, $joint_type>.connect(["b", "a"], make)
  returned = args.$edit
  Console.print("{args.items} {args.joints} {returned}")
}
STET
)

program_with_one_edit name=sort joint_type=Text joint='", "' \
  edit='sort_by(arg => arg, :keep_left, make)' \
  prints='["a", "b"] [", "] []'

program_with_one_edit name=rearrange joint_type=Text joint='", "' \
  edit='rearrange([1, 0], :keep_left, make)' \
  prints='["a", "b"] [", "] ([], [])'

program_with_one_edit name=filter joint_type=Text joint='", "' \
  edit='filter(arg => arg == "a", :keep_left, make)' \
  prints='["a"] [] (["b"], [", "])'

program_with_one_edit name=lists joint_type='List<Int>' joint='[1]' \
  edit='sort_by(arg => arg, :keep_left, make)' \
  prints='["a", "b"] [[1]] []'

program_with_one_edit name=records joint_type=Leg joint='Leg { road: "A77", miles: 8 }' \
  edit='sort_by(arg => arg, :keep_left, make)' \
  prints='["a", "b"] [Leg { road: "A77", miles: 8 }] []'

release_program name=merge prints='["a", "d"] ["123"] ["b", "c"] []' <<'STET'
import local/jointed { Sequence }

fn make(_left: Text, _right: read Text?) -> Text { "*" }
fn join(left: Text, right: Text) -> Text { left + right }

fn main() {
  var words = Sequence<Text, Text>.from_parts(["a", "b", "c", "d"], ["1", "2", "3"])
  (removed, discarded) = words.filter(word => word == "a" or word == "d", :merge(join), make)
  Console.print("{words.items} {words.joints} {removed} {discarded}")
}
STET
