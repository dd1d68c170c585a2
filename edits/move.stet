// A move makes two runs that are side by side change places: the one that's moved, and the one that
// it passes. Below, they begin as `low..middle` and `middle..high`.

part of jointed

// Moves the item at `at` so that its position is `to`, and returns the joints that were discarded.
// If it only passes one neighbor, they keep the joint between them, so none is carried or merged.
pub fn Sequence.move<Item: Owned, Joint: Owned, E>(
  edit self,
  at: Int,
  to: Int,
  policy: Policy<Joint>,
  make: fn(Item, read Item?) -> Joint fails E,
) -> List<Joint> fails E {
  require 0 <= at < @items.size, 0 <= to < @items.size

  claim if succeeds {
    identical(@items[to], old @items[at])
      and identical(@items.without(to), (old @items).without(at))
  }

  @move_range(at, at + 1, to, policy, make)
}

// Moves the items from `start` up to but not including `end` so that the first one's position is
// `to`, and returns the joints that were discarded. `:keep_left` and `:keep_right` neither make nor
// discard any. `:merge` merges the two that the run leaves behind, and so has to make one where it
// lands. But if one item passes just one other, this does what `reverse_range` would.
pub fn Sequence.move_range<Item: Owned, Joint: Owned, E>(
  edit self,
  start: Int,
  end: Int,
  to: Int,
  policy: Policy<Joint>,
  make: fn(Item, read Item?) -> Joint fails E,
) -> List<Joint> fails E {
  spec first_changed = min(start, to)
  spec last_changed = max(end, to + end - start) - 1
  spec before = old @joints
  spec is_moved = start < end and to != start
  spec shifts_three_or_more = is_moved and last_changed - first_changed > 1
  spec merges = shifts_three_or_more and policy is :merge(_) and start > 0 and end <= before.size

  require 0 <= start <= end <= @items.size, 0 <= to <= @items.size - (end - start)

  claim fails == (request failed)
  claim if fails or not is_moved { identical(self, old self) }
  claim @items.size == old @items.size and @joints.size == before.size
  claim if succeeds {
    every i, item in old @items {
      identical(@items[position_after_move(i, start, end, to)], item)
    }
  }

  // Neighbors keep their joints.
  claim if succeeds {
    every i, joint in before {
      (left, right) =
        (position_after_move(i, start, end, to), position_after_move(i + 1, start, end, to))
      if (left - right).abs() == 1 { identical(@joints[min(left, right)], joint) }
    }
  }

  // Each item keeps the joint on the chosen side of it, if it still needs one there.
  claim if succeeds and shifts_three_or_more and policy is :keep_left | :merge(_) {
    every i, joint in before {
      after = position_after_move(i, start, end, to)
      is_merged = merges and (i == start - 1 or i == end - 1)
      is_merged or after == @joints.size or identical(@joints[after], joint)
    }
  }

  claim if shifts_three_or_more and policy is :keep_right {
    every i, joint in before {
      after = position_after_move(i + 1, start, end, to)
      after == 0 or identical(@joints[after - 1], joint)
    }
  }

  claim if succeeds and merges and policy is :merge(combine) {
    identical(
      @joints[position_after_move(start - 1, start, end, to)],
      combine(before[start - 1], before[end - 1]),
    )
  }

  claim if not shifts_three_or_more and policy is not :make_new { identical(@joints, before) }

  // New joints are asked for in these places, and in no others.
  claim if succeeds and merges {
    @is_newly_made(if to + end - start <= before.size { to + end - start - 1 } else { to - 1 })
  }

  claim if succeeds and is_moved and policy is :make_new {
    (first_changed == 0 or @is_newly_made(first_changed - 1))
      and (not shifts_three_or_more
        or @is_newly_made(position_after_move(last_changed, start, end, to)))
      and (last_changed == before.size or @is_newly_made(last_changed))
  }

  claim if succeeds and is_moved and policy is :make_new {
    request.calls.size
      == Int(first_changed > 0) + Int(shifts_three_or_more) + Int(last_changed < before.size)
  }

  claim if policy is not :make_new or not is_moved { request.calls.size == Int(merges) }

  // Only `:make_new` discards joints: those that it replaces, in the order that they had.
  claim if succeeds and (policy is not :make_new or not is_moved) { result.is_empty() }
  claim if succeeds and is_moved and policy is :make_new {
    identical(
      result,
      (if first_changed > 0 { [before[first_changed - 1]] } else { [] })
        + (if shifts_three_or_more {
          [before[if to > start { end - 1 } else { start - 1 }]]
        } else {
          []
        })
        + (if last_changed < before.size { [before[last_changed]] } else { [] }),
    )
  }

  claim if policy is not :make_new and not merges { is_permutation(@joints, before) }
  claim if succeeds and merges and policy is :merge(combine) {
    (left, right) = (before[start - 1], before[end - 1])
    every request<Item, Joint> returned made {
      is_permutation(@joints + [left, right], before + [made, combine(left, right)])
    }
  }

  if start == end or to == start { return [] }
  low = min(start, to)
  middle = if to > start { end } else { start }
  high = max(end, to + (end - start))

  // Two neighbors that change places are still neighbors, so the joint between them has to stay.
  if high - low == 2 { return @reverse_range(low, high, policy, make) }

  var discarded = List<Joint>()
  match policy {
    :keep_left => @carry_following_joints(low, middle, high)
    :keep_right => @carry_leading_joints(low, middle, high)
    :merge(combine) => {
      if start > 0 and end <= @joints.size {
        // The run's new joint follows it, unless it lands at an end that has no trailing joint.
        made = if high > @joints.size {
          request(@items[high - 1], @items[start], make)
        } else {
          request(@items[end - 1], @items.get(if to > start { high } else { low }), make)
        }

        // This is done before the move, which then carries both joints to where they belong.
        right = replace(edit @joints[end - 1], made)
        merge_into(edit @joints, start - 1, right, combine)
      }

      @carry_following_joints(low, middle, high)
    }
    :make_new => {
      left = @request_before(low, arriving: middle, make)
      right = @request_after(high - 1, arriving: middle - 1, make)
      between = request(@items[high - 1], @items[low], make)
      @renew(low - 1, left, edit discarded)
      @renew(middle - 1, some(between), edit discarded)
      @renew(high - 1, right, edit discarded)
      @carry_inner_joints(low, middle, high)
    }
  }

  @items[low..high].rotate_left(middle - low)
  discarded
}

// Has each run take the joint after it along. If the second has none, it gets the first one's.
fn Sequence.carry_following_joints(edit self, low: Int, middle: Int, high: Int) {
  require 0 <= low < middle < high <= @items.size

  claim is_permutation(@joints, old @joints)

  if high <= @joints.size {
    @joints[low..high].rotate_left(middle - low)
  } else {
    @carry_inner_joints(low, middle, high)
  }
}

// Has each run take the joint before it along. If the first has none, it gets the second one's.
fn Sequence.carry_leading_joints(edit self, low: Int, middle: Int, high: Int) {
  require 0 <= low < middle < high <= @items.size

  claim is_permutation(@joints, old @joints)

  if low > 0 {
    @joints[low - 1..high - 1].rotate_left(middle - low)
  } else {
    @carry_inner_joints(low, middle, high)
  }
}

// Has each run take only the joints inside it. The one between the runs is still between them.
fn Sequence.carry_inner_joints(edit self, low: Int, middle: Int, high: Int) {
  require 0 <= low < middle < high <= @items.size

  claim is_permutation(@joints, old @joints)

  @joints[low..middle].rotate_right(1)
  @joints[low..high - 1].rotate_left(middle - low)
}

fn merge_into<Joint: Owned>(
  edit joints: List<Joint>,
  at: Int,
  take right: Joint,
  combine: fn(take Joint, take Joint) -> Joint,
) {
  require 0 <= at < joints.size

  claim joints.size == old joints.size
  claim identical(joints, (old joints).with_item_at(at, combine(old joints[at], old right)))

  // Going by way of the list's end hands the joint over without shifting the others.
  left = joints.swap_remove(at)
  joints.push(combine(left, right))
  joints.swap(at, joints.size - 1)
}

// Where the item at `at` is once `start..end` has been taken out and put back in at `to`.
spec fn position_after_move(at: Int, start: Int, end: Int, to: Int) -> Int {
  if start <= at < end { return to + at - start }
  among_rest = if at < start { at } else { at - (end - start) }
  if among_rest < to { among_rest } else { among_rest + end - start }
}
