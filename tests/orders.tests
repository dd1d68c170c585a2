// Compares `rearrange` with a slow model of its five steps, which goes by the items' names, and
// compares the other edits with `rearrange`.
import jointed { Policy }
import ./edits { Edit, Outcome, actual }
import ./links { Link, Slot, all_sequences, fill, links_of }
import ./notation { NoJoint, Recorder, Words, add, make, policies }

fn merge_gaps(names: [Text], removed: [Text], edit slots: List<Slot>, edit unused: List<Link>) {
  for edit slot in slots {
    ends = [slot.left, slot.right].map(name => names.find(name) else never).sorted()
    if slot.joint is none and names[ends[0] + 1..ends[1]].all(name => removed.has(name)) {
      for name in names[ends[0]..ends[1]] {
        next = unused.remove(unused.find_where(link => link.left == name) else never).joint
        slot.joint = if slot.joint is some(merged) { add(merged, next) } else { next }
      }
    }
  }
}

fn predict(words: Words, order: [Int], policy: Policy<Text>) -> Outcome {
  items = order.map(at => words.items[at])
  removed = words.items.filter(item => not items.has(item))
  names = if words.has_trailing() { items + ["$"] } else { items }
  var slots =
    List.filled_by(max(names.size - 1, 0), at => Slot { left: names[at], right: names[at + 1] })
  var unused = links_of(words)
  fill(
    edit slots,
    edit unused,
    (slot, link) => Set.of([slot.left, slot.right]) == Set.of([link.left, link.right]),
  )
  if policy is :merge(_) {
    merge_gaps(words.items + ["$"], removed, edit slots, edit unused)
  }

  fill(edit slots, edit unused, (slot, link) => match policy {
    :keep_left | :merge(_) => slot.left == link.left
    :keep_right => slot.right == link.right
    :make_new => false
  })

  fill(edit slots, edit unused, (_, _) => policy is not :make_new)
  Outcome {
    words: Words.from_parts(items, slots.map(slot => slot.joint else make(slot.left, slot.right))),
    removed,
    requested: slots.filter(slot => slot.joint is none).map(slot => make(slot.left, slot.right)),
    discarded: unused.map(link => link.joint),
  }
}

// Every order of every choice of the positions below `size`.
fn all_orders(size: Int) -> List<List<Int>> {
  var orders: List<List<Int>> = [[]]
  for position in 0..size {
    orders += orders.flat_map(
      order => List.filled_by(order.size + 1, at => order[..at] + [position] + order[at..])
    )
  }

  orders
}

expect Set.of(all_orders(6)).size == 1957

test "every rearrangement of up to six items agrees with the model" {
  words = each(all_sequences("a", 6))
  policy = each(policies)
  for order in all_orders(words.items.size) {
    outcome = actual(words, :rearrange(order), policy)
    expect (order, outcome) == (order, predict(words, order, policy))
  }
}

test "if any one of its requests fails, a rearrangement stops there and changes nothing" {
  original = each(all_sequences("a", 5))
  policy = each(policies)
  for order in all_orders(original.items.size) {
    wanted = predict(original, order, policy).requested
    for at, refused in wanted {
      var words = copy original, recorder = Recorder { refused }
      expect words.rearrange(
        order,
        policy,
        (left, right) => recorder.make(left, right),
      ) fails NoJoint { wanted: refused }
      expect words == original and recorder.requested == wanted[..at + 1]
    }
  }
}

// Checks that under each policy, an edit gives just what rearranging to `order` gives.
fn expect_as_rearranged(words: Words, change: Edit, order: [Int]) {
  for policy in policies {
    wanted = actual(words, :rearrange(order), policy)
    expect (change, actual(words, change, policy)) == (change, wanted)
  }
}

fn positions(words: Words) -> List<Int> { List.filled_by(words.items.size, at => at) }

test "a filter gives what rearranging gives" {
  words = each(all_sequences("a", 6))
  for order in all_orders(words.items.size).filter(order => order.is_sorted()) {
    expect_as_rearranged(words, :filter(order.map(at => words.items[at])), order)
  }
}

test "a sort gives what rearranging gives" {
  words = each(all_sequences("a", 6))
  for order in all_orders(words.items.size).filter(order => order.size == words.items.size) {
    expect_as_rearranged(words, :sort_by(order.map(at => words.items[at])), order)
  }
}

test "removing one item gives what rearranging gives" {
  words = each(all_sequences("a", 7))
  all = positions(words)
  for at in all {
    expect_as_rearranged(words, :remove(at), all[..at] + all[at + 1..])
  }
}

test "a reversal gives what rearranging gives" {
  words = each(all_sequences("a", 7))
  all = positions(words)
  for start in 0..=all.size {
    for end in start..=all.size {
      order = all[..start] + all[start..end].reversed() + all[end..]
      expect_as_rearranged(words, :reverse_range(start, end), order)
    }
  }
}

test "a swap gives what rearranging gives" {
  words = each(all_sequences("a", 7))
  all = positions(words)
  for first in all {
    for second in all {
      order = all.map(at => if at == first { second } else if at == second { first } else { at })
      expect_as_rearranged(words, :swap(first, second), order)
    }
  }
}

test "a move gives what rearranging gives, unless it merges" {
  words = each(all_sequences("a", 7))
  policy: Policy<Text> = each(:keep_left, :keep_right, :make_new)
  all = positions(words)
  for start in 0..=all.size {
    for end in start..=all.size {
      rest = all[..start] + all[end..]
      for to in 0..=rest.size {
        moved = actual(words, :move_range(start, end, to), policy)
        wanted = actual(words, :rearrange(rest[..to] + all[start..end] + rest[to..]), policy)

        // A move asks for its middle joint last.
        expect moved.with_requests_sorted() == wanted.with_requests_sorted()
      }
    }
  }
}
