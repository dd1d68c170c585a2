// The calls that reach one item or joint. Those that return a place can't have claims of their own.

part of proved

pub proof fn finds_what_is_there(numbers: Numbers, at: Int) {
  claim numbers.item(at) == numbers.items.get(at)
  claim numbers.joint_after(at) == numbers.joints.get(at)
  claim numbers.trailing()
    == if numbers.joints.size == numbers.items.size { numbers.joints.last() } else { none }
}

pub fn change_item(edit numbers: Numbers, at: Int, value: Int) {
  require 0 <= at < numbers.items.size

  claim numbers.items == (old numbers.items).with_item_at(at, value)
  claim numbers.joints == old numbers.joints

  if edit numbers.item(at) is some(item) { item = value }
}

pub fn change_joint(edit numbers: Numbers, at: Int, value: Int) {
  require 0 <= at < numbers.joints.size

  claim numbers.items == old numbers.items
  claim numbers.joints == (old numbers.joints).with_item_at(at, value)

  if edit numbers.joint_after(at) is some(joint) { joint = value }
}

pub fn change_trailing(edit numbers: Numbers, value: Int) {
  require numbers.joints.size == numbers.items.size, numbers.items.size > 0

  claim numbers.items == old numbers.items
  claim numbers.joints == (old numbers.joints)[..numbers.items.size - 1] + [value]

  if edit numbers.trailing() is some(joint) { joint = value }
}

// Taking the trailing joint off and putting it back changes nothing, and discards nothing.
pub fn remove_and_restore_trailing(edit numbers: Numbers) -> Int? {
  claim succeeds and result is none and numbers == old numbers

  numbers.set_trailing(try numbers.remove_trailing())
}
