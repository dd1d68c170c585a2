part of jointed

// Reverses all the items, and returns the joints that were discarded. A trailing joint stays at the
// end, or under `:make_new` is made again for the new last item.
pub fn Sequence.reverse<Item: Owned, Joint: Owned, E>(
  edit self,
  policy: Policy<Joint>,
  make: fn(Item, read Item?) -> Joint fails E,
) -> List<Joint> fails E {
  claim if succeeds { identical(@items, (old @items).reversed()) }

  @reverse_range(0, @items.size, policy, make)
}

// Reverses the items from `start` up to but not including `end`, and returns the joints that were
// discarded. The joints inside the run stay between the same items. Those on each side of it stay
// where they are, unless the policy is `:make_new`.
pub fn Sequence.reverse_range<Item: Owned, Joint: Owned, E>(
  edit self,
  start: Int,
  end: Int,
  policy: Policy<Joint>,
  make: fn(Item, read Item?) -> Joint fails E,
) -> List<Joint> fails E {
  spec renews = policy is :make_new and end - start > 1
  spec has_left = start > 0
  spec has_right = end <= old @joints.size

  require 0 <= start <= end <= @items.size

  claim fails == (request failed)
  claim if fails { identical(self, old self) }
  claim @items.size == old @items.size and @joints.size == old @joints.size
  claim if succeeds {
    every i, item in @items {
      identical(item, (old @items)[if start <= i < end { start + end - 1 - i } else { i }])
    }
  }

  claim if succeeds {
    every i, joint in @joints {
      if start <= i < end - 1 {
        identical(joint, (old @joints)[start + end - 2 - i])
      } else if renews and (i == start - 1 or i == end - 1) {
        @is_newly_made(i)
      } else {
        identical(joint, (old @joints)[i])
      }
    }
  }

  claim if succeeds {
    request.calls.size == if renews { Int(has_left) + Int(has_right) } else { 0 }
  }

  claim if succeeds {
    identical(
      result,
      (if renews and has_left { [old @joints[start - 1]] } else { [] })
        + (if renews and has_right { [old @joints[end - 1]] } else { [] }),
    )
  }

  if end - start < 2 { return [] }
  var discarded = List<Joint>()
  if policy is :make_new {
    left = @request_before(start, arriving: end - 1, make)
    right = @request_after(end - 1, arriving: start, make)
    @renew(start - 1, left, edit discarded)
    @renew(end - 1, right, edit discarded)
  }

  @items[start..end].reverse()
  @joints[start..end - 1].reverse()
  discarded
}
