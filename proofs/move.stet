part of proved

pub fn move_range(
  edit numbers: Numbers,
  start: Int,
  end: Int,
  to: Int,
  policy: Policy<Int>,
  edit maker: Maker,
) -> List<Int> {
  require 0 <= start <= end <= numbers.items.size,
    0 <= to <= numbers.items.size - (end - start),
    maker.made.is_empty()

  claim never panics
  claim fails == (Maker.next failed) and is_asked_once_per_request()
  claim before Maker.next { Maker.next never failed }
  claim if succeeds { is_as_requested(numbers) } else { numbers == old numbers }
  claim if succeeds and policy is not :merge(_) {
    is_permutation(numbers.joints + result, old numbers.joints + maker.made)
  }

  claim if succeeds and policy is :merge(combine) {
    is_kept_or_merged(numbers.joints + result, old numbers.joints + maker.made, combine)
  }

  claim if are_distinct(old numbers.items) { neighbors_kept_joints(old numbers, numbers) }

  spec before = numbers.joints
  discarded = numbers.move_range(start, end, to, policy, (left, right) => maker.next(left, right))

  // Saying where each item came from keeps the proof about neighbors quick.
  prove every at, item in numbers.items {
    among_rest = if at < to { at } else { at - (end - start) }
    from = if to <= at < to + end - start {
      start + at - to
    } else if among_rest < start {
      among_rest
    } else {
      among_rest + end - start
    }

    0 <= from < numbers.items.size and item == (old numbers.items)[from]
  }

  // Naming the four places where a new joint can go keeps this proof quick.
  spec places = [min(start, to) - 1, to - 1, to + end - start - 1, max(end, to + end - start) - 1]
  prove every Maker.next(_, left, right) returned joint {
    links(numbers, places[0], left, joint, right)
      or links(numbers, places[1], left, joint, right)
      or links(numbers, places[2], left, joint, right)
      or links(numbers, places[3], left, joint, right)
  }

  prove if policy is :keep_left | :keep_right { maker.made.is_empty() }
  prove if policy is :make_new and start < end and to != start {
    (joints, low, high) = (numbers.joints, places[0], places[3])
    maker.made
      == (if low >= 0 { [joints[low]] } else { [] })
        + (if high < joints.size { [joints[high]] } else { [] })
        + (if high - low > 2 {
          [joints[places[if to > start { 1 } else { 2 }]]]
        } else {
          []
        })
  }

  // Under `:make_new`, the old joints and the new ones are made of the same four runs.
  prove if policy is :make_new and start < end and to != start and places[3] - places[0] > 2 {
    is_permutation(numbers.joints + discarded, before + maker.made)
  } by {
    spec low = places[0] + 1
    spec high = places[3]
    spec old_middle = if to > start { end - 1 } else { start - 1 }
    spec new_middle = places[if to > start { 1 } else { 2 }]
    spec after = numbers.joints
    spec head = before[..max(low - 1, 0)]
    spec tail = before[min(high + 1, before.size)..]
    prove before
      == head
        + (if low > 0 { [before[low - 1]] } else { [] })
        + before[low..old_middle]
        + [before[old_middle]]
        + before[old_middle + 1..high]
        + (if high < before.size { [before[high]] } else { [] })
        + tail
    prove after
      == head
        + (if low > 0 { [after[low - 1]] } else { [] })
        + before[old_middle + 1..high]
        + [after[new_middle]]
        + before[low..old_middle]
        + (if high < before.size { [after[high]] } else { [] })
        + tail
  }

  prove if policy is :keep_left | :keep_right {
    is_permutation(numbers.joints + discarded, before + maker.made)
  }

  prove if policy is :merge(_) and maker.made.is_empty() {
    is_permutation(numbers.joints + discarded, before + maker.made)
  }

  prove if policy is :merge(combine) and not maker.made.is_empty() {
    0 < start < end <= before.size
      and is_permutation(
        numbers.joints + discarded + [before[start - 1], before[end - 1]],
        before + maker.made + [combine(before[start - 1], before[end - 1])],
      )
  }

  discarded
}
