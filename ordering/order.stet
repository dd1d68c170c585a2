part of jointed

// `positions` lists the old positions of the items that stay, as they're to be arranged, and
// `item_count` is how many items there were.
type Order { positions: [Int], item_count: Size } where is_in_range(positions, item_count)
  claim is_valid_order(@positions, @item_count)

// These two conditions overlap on purpose, since no guard may be left for `stet prove` (see
// jointed.stet). The first is all that the guards need, and `stet check` can follow it. The second
// adds that no position is repeated, which only the claims need.
fn Order.new(positions: [Int], item_count: Size) -> Order {
  require is_in_range(positions, item_count)
  proved require is_valid_order(positions, item_count)

  Order { positions, item_count }
}

// A function that finds or checks an order's positions gives this a claim of its own, which is
// short enough for `stet check` to use.
fn is_in_range(positions: [Int], item_count: Size) -> Bool {
  positions.all(at => 0 <= at < item_count)
}

spec fn is_valid_order(positions: [Int], item_count: Int) -> Bool {
  every i, at in positions {
    0 <= at < item_count and every j in 0..i { positions[j] != at }
  }
}

// The old positions of the items on each side of a place, which is the position of a joint in the
// result. A trailing joint leads to one more item, which never moves.
fn Order.sides(self, place: Int) -> (Int, Int) {
  require 0 <= place < @positions.size

  (@positions[place], @positions.get(place + 1) else @item_count)
}
