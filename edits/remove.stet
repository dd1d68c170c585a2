part of jointed

// Removes the item at `at`, and returns it with the joints that were discarded.
pub fn Sequence.remove<Item: Owned, Joint: Owned, E>(
  edit self,
  at: Int,
  policy: Policy<Joint>,
  make: fn(Item, read Item?) -> Joint fails E,
) -> (Item, List<Joint>) fails E {
  require 0 <= at < @items.size

  claim if succeeds {
    identical(result.0, old @items[at]) and identical(@items, (old @items).without(at))
  }

  (run, discarded) = @cut(at, at + 1, policy, make)
  var items = run.into_parts().0
  (items.remove(0), discarded)
}

// Cuts out the items from `start` up to but not including `end`, and returns them as a sequence
// with no trailing joint, along with the joints that were discarded. If they had a joint on each
// side, the policy decides what's left in their place. If they had only one, it's discarded.
pub fn Sequence.cut<Item: Owned, Joint: Owned, E>(
  edit self,
  start: Int,
  end: Int,
  policy: Policy<Joint>,
  make: fn(Item, read Item?) -> Joint fails E,
) -> (Sequence<Item, Joint>, List<Joint>) fails E {
  spec closes_gap = 0 < start < end <= old @joints.size

  require 0 <= start <= end <= @items.size

  claim fails == (request failed)
  claim if fails or start == end { identical(self, old self) }
  claim request.calls.size == Int(closes_gap and policy is :make_new)
  claim if succeeds { identical(@items, old @items[..start] + old @items[end..]) }
  claim if succeeds { identical(result.0.items, old @items[start..end]) }
  claim @has_trailing() == ((old self).has_trailing() and @items.size > 0)

  // Neighbors keep their joints, in both sequences.
  claim if succeeds and start < end { identical(result.0.joints, old @joints[start..end - 1]) }
  claim if succeeds {
    every i, joint in @joints {
      i == start - 1 or identical(joint, (old @joints)[if i < start { i } else { i + end - start }])
    }
  }

  // The policy chooses the joint that closes the gap.
  claim if succeeds and closes_gap {
    (left, right) = (old @joints[start - 1], old @joints[end - 1])
    (joint, discarded) = (@joints[start - 1], result.1)
    match policy {
      :keep_left => identical(joint, left) and identical(discarded, [right])
      :keep_right => identical(joint, right) and identical(discarded, [left])
      :merge(combine) => identical(joint, combine(left, right)) and discarded.is_empty()
      :make_new => @is_newly_made(start - 1) and identical(discarded, [left, right])
    }
  }

  claim if start == end { succeeds and result.1.is_empty() }
  claim if start < end and not closes_gap {
    outer = (old @joints).get(if start > 0 { start - 1 } else { end - 1 })
    succeeds and result.1.size <= 1 and identical(result.1.first(), outer)
  }

  if start == end { return (Sequence.new(), []) }
  has_left = start > 0
  has_right = end <= @joints.size
  var made: Joint? = none
  if has_left and has_right and policy is :make_new {
    made = request(@items[start - 1], @items.get(end), make)
  }

  gap = start - Int(has_left)
  items = take_range(edit @items, start, end)
  var inner = take_range(edit @joints, gap, end - 1 + Int(has_right))

  // A list keeps its memory as it shrinks, so the discarded joints get a new one.
  var outer = List<Joint>()
  if has_left { outer.push(inner.remove(0)) }
  if has_right { outer.push(inner.remove(inner.size - 1)) }
  if has_left and has_right {
    joint = match policy {
      :keep_left => outer.remove(0)
      :keep_right => outer.remove(1)
      :merge(combine) => {
        right = outer.remove(1)
        combine(outer.remove(0), right)
      }
      :make_new => made else never
    }

    @joints.insert(gap, joint)
  }

  (Sequence { items, joints: inner }, outer)
}

fn take_range<T: Owned>(edit list: List<T>, start: Int, end: Int) -> List<T> {
  require 0 <= start <= end <= list.size

  claim result.size == end - start and list.size == old list.size - result.size

  // Rotating first means that only what's taken needs new memory, however long the rest is.
  list[start..].rotate_left(end - start)
  list.split_off(list.size - (end - start))
}
