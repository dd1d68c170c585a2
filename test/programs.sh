#!/bin/sh
# Releases programs that each use just one edit, and then runs them.
. test/support/user.sh

# one_edit NAME JOINT_TYPE JOINT EDIT OUTPUT: makes EDIT on "b" and "a", with JOINT between them.
one_edit() {
  release_program "$1" "$5" <<STET
import local/jointed { Sequence }

pub data Leg { road: Text, miles: Int }

fn make(_left: Text, _right: read Text?) -> $2 { $3 }

fn main() {
  var args = Sequence<Text, $2>.connect(["b", "a"], make)
  returned = args.$4
  Console.print("{args.items} {args.joints} {returned}")
}
STET
}

sort='sort_by(arg => arg, :keep_left, make)'
one_edit sort Text '", "' "$sort" '["a", "b"] [", "] []'
one_edit rearrange Text '", "' 'rearrange([1, 0], :keep_left, make)' '["a", "b"] [", "] ([], [])'
one_edit filter Text '", "' 'filter(arg => arg == "a", :keep_left, make)' '["a"] [] (["b"], [", "])'
one_edit lists 'List<Int>' '[1]' "$sort" '["a", "b"] [[1]] []'
one_edit records Leg 'Leg { road: "A77", miles: 8 }' "$sort" \
  '["a", "b"] [Leg { road: "A77", miles: 8 }] []'

release_program merge '["a", "d"] ["123"] ["b", "c"] []' <<'STET'
import local/jointed { Sequence }

fn make(_left: Text, _right: read Text?) -> Text { "*" }
fn join(left: Text, right: Text) -> Text { left + right }

fn main() {
  var words = Sequence<Text, Text>.from_parts(["a", "b", "c", "d"], ["1", "2", "3"])
  (removed, discarded) = words.filter(word => word == "a" or word == "d", :merge(join), make)
  Console.print("{words.items} {words.joints} {removed} {discarded}")
}
STET
