part of jointed

// The first position in its list that `rearrange` couldn't use.
pub type BadPosition = out_of_range(Int) | repeated(Int)

BadPosition is Shown {
  fn text(self) -> Text {
    match self {
      :out_of_range(at) => "position {at} is out of range"
      :repeated(at) => "position {at} is repeated"
    }
  }
}

// Puts the items in the order that `order` lists their positions, and removes those that it leaves
// out. Returns the removed items and the discarded joints, each in the order that they had.
pub fn Sequence.rearrange<Item: Owned, Joint: Owned, E>(
  edit self,
  order: [Int],
  policy: Policy<Joint>,
  make: fn(Item, read Item?) -> Joint fails E,
) -> (List<Item>, List<Joint>) fails BadPosition | E {
  spec is_valid = is_valid_order(order, old @items.size)

  claim fails == (not is_valid or request failed)
  claim if fails { identical(self, old self) }
  claim if not is_valid { fails BadPosition and request never called }
  claim if fails BadPosition(problem) { problem.is_first_in(order, old @items.size) }
  claim if succeeds { @is_rearranged(old self, order, policy, result.0, result.1) }

  check_order(order, @items.size)
  @apply_order(Order(order, @items.size), policy, make)
}

fn check_order(order: [Int], item_count: Size) fails BadPosition {
  claim succeeds == is_valid_order(order, item_count)
  claim if succeeds { is_in_range(order, item_count) }
  claim if fails BadPosition(problem) { problem.is_first_in(order, item_count) }

  var is_listed = List.filled(item_count, false)
  for done, at in order {
    invariant every i in 0..item_count { is_listed[i] == order[..done].has(i) }

    if at < 0 or at >= item_count { fail :out_of_range(at) }
    if is_listed[at] { fail :repeated(at) }
    is_listed[at] = true
  }
}

spec fn BadPosition.is_first_in(self, order: [Int], item_count: Int) -> Bool {
  any i, at in order {
    is_valid_order(order[..i], item_count) and match self {
      :out_of_range(given) => given == at and not 0 <= at < item_count
      :repeated(given) => given == at and order[..i].has(at)
    }
  }
}
