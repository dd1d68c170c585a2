part of proved

pub fn swap_items(
  edit numbers: Numbers,
  first: Int,
  second: Int,
  policy: Policy<Int>,
  edit maker: Maker,
) -> List<Int> {
  require 0 <= first < numbers.items.size, 0 <= second < numbers.items.size, maker.made.is_empty()

  claim never panics
  claim fails == (Maker.next failed) and is_asked_once_per_request()
  claim before Maker.next { Maker.next never failed }
  claim if succeeds { is_as_requested(numbers) } else { numbers == old numbers }
  claim if succeeds {
    is_permutation(numbers.joints + result, old numbers.joints + maker.made)
  }

  claim if are_distinct(old numbers.items) { neighbors_kept_joints(old numbers, numbers) }
  claim numbers.has_trailing() == (old numbers).has_trailing()
  claim if succeeds {
    items = old numbers.items
    numbers.items == items.with_item_at(first, items[second]).with_item_at(second, items[first])
  }

  // New joints are made from left to right.
  claim if succeeds and policy is :make_new and first != second {
    (low, high, joints) = (min(first, second), max(first, second), numbers.joints)
    maker.made
      == (if low > 0 { [joints[low - 1]] } else { [] })
        + (if high - low > 2 { [joints[low], joints[high - 1]] } else { [] })
        + (if high < joints.size { [joints[high]] } else { [] })
  }

  spec before = numbers.joints
  discarded = numbers.swap(first, second, policy, (left, right) => maker.next(left, right))

  // Taking the kinds of swap one at a time keeps this proof quick.
  spec is_balanced = is_permutation(numbers.joints + discarded, before + maker.made)
  spec is_far = (first - second).abs() > 2
  prove if policy is not :make_new { maker.made.is_empty() }
  prove if policy is not :make_new { is_balanced }
  prove if policy is :make_new and not is_far { is_balanced }
  prove if policy is :make_new and is_far { is_balanced }

  discarded
}
