// Compares the edits with a model that knows nothing of their positions or cases. It's told what
// order the items end up in, and works out each joint from who was next to whom. Filtering, sorting
// and rearranging are left to orders.tests.
import jointed { Policy }
import sim
import tasks
import ./edits { Edit, Outcome, actual, apply }
import ./links { Link, Slot, all_sequences, fill, links_of }
import ./notation { NoJoint, Recorder, Words, add, make, parse, policies }

// What an edit is meant to do to the items. `lifted` are those that it takes out or moves.
data Goal { items: List<Text>, has_trailing: Bool, lifted: List<Text> = [] }

fn merge_around(lifted: [Text], edit slots: List<Slot>, edit unused: List<Link>) {
  for edit slot in slots {
    left =
      unused.find_where(link => link.left == slot.left and lifted.has(link.right)) else continue
    right =
      unused.find_where(link => lifted.has(link.left) and link.right == slot.right) else continue
    slot.joint = add(unused[left].joint, unused[right].joint)
    unused.remove(right)
    unused.remove(left)
  }
}

fn predict(links: List<Link>, goal: Goal, policy: Policy<Text>) -> Outcome {
  names = if goal.has_trailing { goal.items + ["$"] } else { goal.items }
  var slots =
    List.filled_by(max(names.size - 1, 0), at => Slot { left: names[at], right: names[at + 1] })

  // The joints inside a run that's cut out go with it.
  removed_items = goal.lifted.filter(item => not names.has(item))
  inner = links.filter(link => removed_items.has(link.left) and removed_items.has(link.right))
  var unused = links.filter(link => not inner.has(link))
  fill(
    edit slots,
    edit unused,
    (slot, link) => Set.of([slot.left, slot.right]) == Set.of([link.left, link.right]),
  )
  if policy is :merge(_) { merge_around(goal.lifted, edit slots, edit unused) }
  if policy is not :make_new {
    fill(edit slots, edit unused, (slot, link) => if policy is :keep_right {
      slot.right == link.right
    } else {
      slot.left == link.left
    })

    fill(edit slots, edit unused, (_, _) => true)
  }

  Outcome {
    words: Words.from_parts(
      goal.items,
      slots.map(slot => slot.joint else make(slot.left, slot.right)),
    ),
    removed: removed_items,
    removed_joints: inner.map(link => link.joint),
    requested: slots
      .filter(slot => slot.joint is none)
      .map(slot => make(slot.left, slot.right))
      .sorted(),
    discarded: unused.map(link => link.joint),
  }
}

fn goal_of(words: Words, change: Edit) -> Goal {
  (items, has_trailing) = (words.items, words.has_trailing())
  match change {
    :insert(at, item) => Goal { items: items[..at] + [item] + items[at..], has_trailing }
    :push(item) => Goal { items: items + [item], has_trailing }
    :insert_all(at, run) => Goal {
      items: items[..at] + run.items + items[at..],
      has_trailing: has_trailing or (at == items.size and run.has_trailing()),
    }
    :append(other) => Goal {
      items: items + other.items,
      has_trailing: if other.items.is_empty() { has_trailing } else { other.has_trailing() },
    }
    :prepend(other) => goal_of(other, :append(words))
    :remove(at) => goal_of(words, :cut(at, at + 1))
    :cut(start, end) => Goal {
      items: items[..start] + items[end..],
      has_trailing,
      lifted: items[start..end],
    }
    :move(at, to) => goal_of(words, :move_range(at, at + 1, to))
    :move_range(start, end, to) => {
      rest = items[..start] + items[end..]
      Goal {
        items: rest[..to] + items[start..end] + rest[to..],
        has_trailing,
        lifted: items[start..end],
      }
    }
    :reverse_all => Goal { items: items.reversed(), has_trailing }
    :reverse_range(start, end) => Goal {
      items: items[..start] + items[start..end].reversed() + items[end..],
      has_trailing,
    }
    :swap(first, second) => {
      var swapped = items
      swapped[first] = items[second]
      swapped[second] = items[first]
      Goal { items: swapped, has_trailing }
    }
    :filter(_) | :sort_by(_) | :rearrange(_) => panic("these have their own model, in orders.tests")
  }
}

fn expected(words: Words, change: Edit, policy: Policy<Text>) -> Outcome {
  var links = links_of(words)
  if change is :insert_all(_, other) | :append(other) | :prepend(other) { links += links_of(other) }
  predict(links, goal_of(words, change), policy)
}

fn all_edits(size: Int) -> List<Edit> {
  others = all_sequences("x", 3)
  var edits: List<Edit> = [:push("x"), :reverse_all]
  for other in others { edits += [:append(other), :prepend(other)] }
  for at in 0..size {
    edits.push(:remove(at))
    for to in 0..size { edits += [:move(at, to), :swap(at, to)] }
  }

  for start in 0..=size {
    edits.push(:insert(start, "x"))
    for other in others { edits.push(:insert_all(start, other)) }
    for end in start..=size {
      edits += [:cut(start, end), :reverse_range(start, end)]
      for to in 0..=size - (end - start) { edits.push(:move_range(start, end, to)) }
    }
  }

  edits
}

test "every edit of up to seven items agrees with the model" {
  words = each(all_sequences("a", 7))
  policy = each(policies)
  for change in all_edits(words.items.size) {
    outcome = actual(words, change, policy).with_requests_sorted()
    expect (change, outcome) == (change, expected(words, change, policy))
  }
}

test "if any one of its requests fails, an edit stops there and changes nothing" {
  original = each(all_sequences("a", 5))
  policy = each(policies)
  for change in all_edits(original.items.size) {
    for refused in expected(original, change, policy).requested {
      var words = copy original, recorder = Recorder { refused }
      expect apply(
        edit words,
        change,
        policy,
        (left, right) => recorder.make(left, right),
      ) fails NoJoint { wanted: refused }

      expect words == original
      expect recorder.requested.find(refused) == recorder.requested.size - 1
    }
  }
}

// These include the edits that would have nothing to do, which could return before they noticed.
test "an edit that's out of range panics" {
  words = parse(each("a 1 b 2 c", "a 1 b 2 c 3"))
  (before, beyond) = (-1, 4)
  at = each(before, beyond)
  no_item = each(before, 3)
  changes: List<Edit> = [
    :insert(at, "x"),
    :insert_all(at, parse("")),
    :remove(no_item),
    :cut(at, at),
    :cut(2, 1),
    :move(no_item, no_item),
    :move(no_item, 1),
    :move(1, no_item),
    :move_range(at, at, 0),
    :move_range(1, 1, at),
    :move_range(2, 1, 2),
    :move_range(0, 2, 2),
    :reverse_range(at, at),
    :reverse_range(2, 1),
    :swap(no_item, no_item),
    :swap(no_item, 2),
    :swap(0, no_item),
  ]

  sim.allow_panics(changes.size + 1)
  for change in changes {
    expect tasks.isolated(f: () => actual(words, change, :keep_left)) fails tasks.StopReport {
      reason: :panic,
      ..,
    }
  }

  expect tasks.isolated(f: () => {
    var rest = copy words
    rest.split_off(at)
  }) fails tasks.StopReport { reason: :panic, .. }
}
