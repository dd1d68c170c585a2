part of jointed

// Keeps the items that pass `keeps`, which is asked once about each item, in order. Returns the
// removed items and the discarded joints, just as `rearrange` would.
pub fn Sequence.filter<Item: Owned, Joint: Owned, E>(
  edit self,
  keeps: fn(Item) -> Bool fails E,
  policy: Policy<Joint>,
  make: fn(Item, read Item?) -> Joint fails E,
) -> (List<Item>, List<Joint>) fails E {
  claim if fails { identical(self, old self) }
  claim if succeeds {
    last passing_positions returned found
      and @is_rearranged(old self, found, policy, result.0, result.1)
  }

  positions = passing_positions(@items.map(keeps))
  @apply_order(Order(positions, @items.size), policy, make)
}

fn passing_positions(answers: [Bool]) -> List<Int> {
  claim is_in_range(result, answers.size)
  claim is_valid_order(result, answers.size) and result.is_sorted()
  claim every at, passes in answers { result.has(at) == passes }

  var order = List<Int>()
  for at, passes in answers {
    if passes { order.push(at) }
  }

  order
}
