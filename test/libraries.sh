#!/bin/sh
# Releases public libraries that each use just one edit, calls them, and adds them to a program.
. test/support/user.sh

# one_edit NAME ITEM_TYPE JOINT_TYPE JOINT EDIT ITEMS OUTPUT: makes EDIT on ITEMS. Both those and
# OUTPUT are written in Python.
one_edit() {
  release_library "$1" "edited($6)" "$7" <<STET
pub module

import local/jointed { Sequence }

pub data Stop { name: Text }

fn make(_from: $2, _to: read $2?) -> $3 { $4 }

export fn edited(take stops: List<$2>) -> List<$2> {
  var route = Sequence<$2, $3>.connect(stops, make)
  _ = route.$5
  route.items
}
STET
}

one_edit sort Text Int 1 'sort_by(stop => stop, :keep_left, make)' "['b', 'a']" "['a', 'b']"
one_edit rearrange Text Int 1 'rearrange([1, 0], :keep_left, make) catch _ { return [] }' \
  "['b', 'a']" "['a', 'b']"
one_edit filter Text Int 1 'filter(stop => stop != "b", :keep_left, make)' "['b', 'a']" "['a']"

one_edit float_joints Int F64 1.5 'filter(stop => stop < 2, :keep_left, make)' "[2, 1]" "[1]"
one_edit float_items F64 Int 1 'filter(stop => stop < 2.0, :keep_left, make)' "[2.5, 1.5]" "[1.5]"
one_edit records Stop Int 1 'filter(stop => stop.name != "b", :keep_left, make)' \
  "[Stop(name='b'), Stop(name='a')]" "[Stop(name='a')]"
one_edit texts Text Text '", "' 'filter(stop => stop != "b", :keep_left, make)' "['b', 'a']" "['a']"
one_edit sorted_texts Text Text '", "' 'sort_by(stop => stop, :keep_left, make)' \
  "['b', 'a']" "['a', 'b']"

one_edit push_f64 Text F64 1.5 'push("b", :keep_left, make)' "['a']" "['a', 'b']"
one_edit insert_f32 Text F32 1.5 'insert(0, "b", :keep_left, make)' "['a']" "['b', 'a']"
