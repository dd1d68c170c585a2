#!/bin/sh
# Releases public libraries that each use just one edit, calls them, and adds them to a program.
. test/support/user.sh

# Tries a library that connects some items, makes one edit, and returns the items.
#   name                   its project's folder, which a failure is reported under
#   item_type, joint_type  the sequence's types
#   joint                  the value of every joint
#   edit                   the call to make on the sequence
#   items, leaves          the items before and after the edit, in Python
library_with_one_edit() (
  export "$@"
  release_library name="$name" call="edited($items)" returns="$leaves" <<STET
pub module

import local/jointed { Sequence }

pub data Stop { name: Text }

fn make(_from: $item_type, _to: read $item_type?) -> $joint_type { $joint }

export fn edited(take stops: List<$item_type>) -> List<$item_type> {
  var route = Sequence<$item_type, $joint_type>.connect(stops, make)
  _ = route.$edit
  route.items
}
STET
)

library_with_one_edit name=sort item_type=Text joint_type=Int joint=1 \
  edit='sort_by(stop => stop, :keep_left, make)' \
  items="['b', 'a']" leaves="['a', 'b']"

library_with_one_edit name=rearrange item_type=Text joint_type=Int joint=1 \
  edit='rearrange([1, 0], :keep_left, make) catch _ { return [] }' \
  items="['b', 'a']" leaves="['a', 'b']"

library_with_one_edit name=filter item_type=Text joint_type=Int joint=1 \
  edit='filter(stop => stop != "b", :keep_left, make)' \
  items="['b', 'a']" leaves="['a']"

library_with_one_edit name=float_joints item_type=Int joint_type=F64 joint=1.5 \
  edit='filter(stop => stop < 2, :keep_left, make)' \
  items="[2, 1]" leaves="[1]"

library_with_one_edit name=float_items item_type=F64 joint_type=Int joint=1 \
  edit='filter(stop => stop < 2.0, :keep_left, make)' \
  items="[2.5, 1.5]" leaves="[1.5]"

library_with_one_edit name=records item_type=Stop joint_type=Int joint=1 \
  edit='filter(stop => stop.name != "b", :keep_left, make)' \
  items="[Stop(name='b'), Stop(name='a')]" leaves="[Stop(name='a')]"

library_with_one_edit name=texts item_type=Text joint_type=Text joint='", "' \
  edit='filter(stop => stop != "b", :keep_left, make)' \
  items="['b', 'a']" leaves="['a']"

library_with_one_edit name=sorted_texts item_type=Text joint_type=Text joint='", "' \
  edit='sort_by(stop => stop, :keep_left, make)' \
  items="['b', 'a']" leaves="['a', 'b']"

library_with_one_edit name=push_f64 item_type=Text joint_type=F64 joint=1.5 \
  edit='push("b", :keep_left, make)' \
  items="['a']" leaves="['a', 'b']"

library_with_one_edit name=insert_f32 item_type=Text joint_type=F32 joint=1.5 \
  edit='insert(0, "b", :keep_left, make)' \
  items="['a']" leaves="['b', 'a']"
