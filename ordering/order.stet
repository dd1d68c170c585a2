// An order lists the old positions of the items that stay, as they're to be arranged. A place is
// the position of a joint in the result.

part of jointed

spec fn is_valid_order(order: [Int], item_count: Int) -> Bool {
  every i, at in order {
    0 <= at < item_count and every j in 0..i { order[j] != at }
  }
}

// The part of `is_valid_order` that `stet check` can follow, and all that the guards need.
fn is_in_range(order: [Int], item_count: Size) -> Bool { order.all(at => 0 <= at < item_count) }

// The old positions of the items on each side of a place. A trailing joint leads to one more item,
// which never moves.
fn sides(order: [Int], item_count: Size, place: Int) -> (Int, Int) {
  require 0 <= place < order.size

  (order[place], order.get(place + 1) else item_count)
}
