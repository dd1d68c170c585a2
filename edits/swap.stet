part of jointed

// Swaps the items at two positions, given in either order, and returns the joints that were
// discarded. Each item takes along the joint after it, or under `:keep_right` the one before it.
// Only `:make_new` makes or discards any, and nothing is merged. But if the two are just one or two
// places apart, this does what `reverse_range` would, so that neighbors keep their joints.
pub fn Sequence.swap<Item: Owned, Joint: Owned, E>(
  edit self,
  first: Int,
  second: Int,
  policy: Policy<Joint>,
  make: fn(Item, read Item?) -> Joint fails E,
) -> List<Joint> fails E {
  require 0 <= first < @items.size, 0 <= second < @items.size

  (low, high) = (min(first, second), max(first, second))

  // Items this close are still neighbors afterwards, of each other or of the one between them.
  if high - low <= 2 { return @reverse_range(low, high + 1, policy, make) }

  // An item at an end may have no joint to take along. The other's then stays where it is.
  var discarded = List<Joint>()
  match policy {
    :keep_left | :merge(_) => if high < @joints.size { @joints.swap(low, high) }
    :keep_right => if low > 0 { @joints.swap(low - 1, high - 1) }
    :make_new => {
      var before_low: Joint? = none, after_high: Joint? = none
      if low > 0 { before_low = request(@items[low - 1], @items[high], make) }
      after_low = request(@items[high], @items[low + 1], make)
      before_high = request(@items[high - 1], @items[low], make)
      if high < @joints.size {
        after_high = request(@items[low], @items.get(high + 1), make)
      }

      if take before_low is some(made) { discarded.push(replace(edit @joints[low - 1], made)) }
      discarded.push(replace(edit @joints[low], after_low))
      discarded.push(replace(edit @joints[high - 1], before_high))
      if take after_high is some(made) { discarded.push(replace(edit @joints[high], made)) }
    }
  }

  @items.swap(low, high)
  discarded
}
