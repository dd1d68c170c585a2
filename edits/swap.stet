part of jointed

// Swaps the items at two positions, given in either order, and returns the joints that were
// discarded. Each item takes along the joint after it, or under `:keep_right` the one before it.
// Only `:make_new` makes or discards any, and nothing is merged. But if the two are just one or two
// places apart, this does what `reverse_range` would, so that neighbors keep their joints.
pub fn Sequence.swap<Item: Owned, Joint: Owned, E>(
  edit self,
  first: Int,
  second: Int,
  policy: Policy<Joint>,
  make: fn(Item, read Item?) -> Joint fails E,
) -> List<Joint> fails E {
  spec left = min(first, second)
  spec right = max(first, second)
  spec before = old @joints
  spec is_far = right - left > 2
  spec renews = policy is :make_new and left < right

  require 0 <= first < @items.size, 0 <= second < @items.size

  claim fails == (request failed)
  claim if fails or first == second { identical(self, old self) }
  claim @items.size == old @items.size and @joints.size == before.size
  claim if succeeds {
    every i, item in old @items {
      identical(@items[position_after_swap(i, first, second)], item)
    }
  }

  // Neighbors keep their joints.
  claim if succeeds {
    every i, joint in before {
      (a, b) = (position_after_swap(i, first, second), position_after_swap(i + 1, first, second))
      if (a - b).abs() == 1 { identical(@joints[min(a, b)], joint) }
    }
  }

  // Each item takes along the joint on the chosen side of it, or leaves it behind if it lands at an
  // end that has no place for one.
  claim if is_far and policy is :keep_left | :merge(_) {
    every i, joint in before {
      after = position_after_swap(i, first, second)
      identical(@joints[if after < before.size { after } else { i }], joint)
    }
  }

  claim if is_far and policy is :keep_right {
    every i, joint in before {
      after = position_after_swap(i + 1, first, second)
      identical(@joints[if after > 0 { after - 1 } else { i }], joint)
    }
  }

  // Items that are closer than that leave the joints outside them where they are.
  claim if not is_far and not renews {
    every i, joint in before { left <= i < right or identical(@joints[i], joint) }
  }

  // Only `:make_new` asks for joints and discards those that they replace, in just these places.
  claim if not renews { request.calls.size == 0 and succeeds and result.is_empty() }
  claim if succeeds and renews {
    (left == 0 or @is_newly_made(left - 1))
      and (not is_far or (@is_newly_made(left) and @is_newly_made(right - 1)))
      and (right == before.size or @is_newly_made(right))
  }

  claim if succeeds { request.calls.size == result.size }
  claim if succeeds and renews {
    identical(
      result,
      (if left > 0 { [before[left - 1]] } else { [] })
        + (if is_far { [before[left], before[right - 1]] } else { [] })
        + (if right < before.size { [before[right]] } else { [] }),
    )
  }

  claim if not renews { is_permutation(@joints, before) }

  (low, high) = (min(first, second), max(first, second))

  // Items this close are still neighbors afterwards, of each other or of the one between them.
  if high - low <= 2 { return @reverse_range(low, high + 1, policy, make) }

  // An item at an end may have no joint to take along. The other's then stays where it is.
  var discarded = List<Joint>()
  match policy {
    :keep_left | :merge(_) => if high < @joints.size { @joints.swap(low, high) }
    :keep_right => if low > 0 { @joints.swap(low - 1, high - 1) }
    :make_new => {
      before_low = @request_before(low, arriving: high, make)
      after_low = request(@items[high], @items[low + 1], make)
      before_high = request(@items[high - 1], @items[low], make)
      after_high = @request_after(high, arriving: low, make)
      @renew(low - 1, before_low, edit discarded)
      @renew(low, some(after_low), edit discarded)
      @renew(high - 1, some(before_high), edit discarded)
      @renew(high, after_high, edit discarded)
    }
  }

  @items.swap(low, high)
  discarded
}

spec fn position_after_swap(at: Int, first: Int, second: Int) -> Int {
  if at == first { second } else if at == second { first } else { at }
}
