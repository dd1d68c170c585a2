part of jointed

// Sorts the items by their keys, smallest first, and returns the joints that were discarded, just
// as `rearrange` would. Ties keep their order, and a key that is or contains a NaN goes last.
// `key` is asked once about each item, in order.
pub fn Sequence.sort_by<Item: Owned, Joint: Owned, K: Ordered, E>(
  edit self,
  key: fn(Item) -> K fails E,
  policy: Policy<Joint>,
  make: fn(Item, read Item?) -> Joint fails E,
) -> List<Joint> fails E {
  claim if fails { identical(self, old self) }
  claim if succeeds {
    last sorted_positions returned found and @is_rearranged(old self, found, policy, [], result)
  }

  positions = sorted_positions(@items.map(key))
  @apply_order(Order(positions, @items.size), policy, make).1
}

fn sorted_positions<K: Ordered>(keys: [K]) -> List<Int> {
  spec has_no_nan = every key in keys { key == key }

  claim is_in_range(result, keys.size)
  claim result.size == keys.size and is_valid_order(result, keys.size)
  claim if has_no_nan {
    every j, later in result {
      every earlier in result[..j] {
        keys[earlier] < keys[later] or (keys[earlier] == keys[later] and earlier < later)
      }
    }
  }

  // Only a key with a NaN differs from itself. Left to `<`, one of those would disorder the others.
  keys.sorted_indexes((a, b) => (a < b or b != b) and a == a)
}
