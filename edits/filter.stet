part of jointed

// Keeps the items that pass `keeps`, which is asked once about each item, in order. Returns the
// removed items and the discarded joints, just as `rearrange` would.
pub fn Sequence.filter<Item: Owned, Joint: Owned, E>(
  edit self,
  keeps: fn(Item) -> Bool fails E,
  policy: Policy<Joint>,
  make: fn(Item, read Item?) -> Joint fails E,
) -> (List<Item>, List<Joint>) fails E {
  var order = List<Int>()
  for at, item in @items {
    if keeps(item) { order.push(at) }
  }

  @reorder(order, policy, make)
}
