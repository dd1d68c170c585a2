part of jointed

// Sorts the items by their keys, smallest first, and returns the joints that were discarded, just
// as `rearrange` would. Ties keep their order, and a key that is or contains a NaN goes last.
pub fn Sequence.sort_by<Item: Owned, Joint: Owned, K: Ordered, E>(
  edit self,
  key: fn(Item) -> K fails E,
  policy: Policy<Joint>,
  make: fn(Item, read Item?) -> Joint fails E,
) -> List<Joint> fails E {
  var order = List.filled_by(@items.size, at => at)
  order.sort_by(at => key(@items[at]))
  @reorder(order, policy, make).1
}
