// A wasteful edit would give the same answers, so only its time or its memory shows it.
import jointed { Policy, Sequence }
import random
import tasks

type Numbers = Sequence<Int, Int>

const size = 1_000_000
const rounds = 20_000

fn unit(_left: Int, _right: read Int?) -> Int { 1 }
fn larger(left: Int, right: Int) -> Int { max(left, right) }

// This takes well under a second. If each edit shifted the rest, it would run out of time.
test "short moves and reversals, and edits at the end, stay quick on a million items" {
  policy: Policy<Int> = each(:keep_left, :keep_right, :merge(larger), :make_new)
  items = List.filled_by(size, n => n)
  var numbers = Numbers.connect(items, unit)
  for _ in 0..rounds {
    _ = numbers.move(1, 3, policy, unit)
    _ = numbers.move(3, 1, policy, unit)
    _ = numbers.reverse_range(1, 4, policy, unit)
    _ = numbers.reverse_range(1, 4, policy, unit)
    _ = numbers.push(size, policy, unit)
    _ = numbers.remove(size, policy, unit)
  }

  expect numbers.items == items and numbers.joints.size == size - 1
}

// If each swap touched the items between the two, this would run out of time.
test "swaps across a million items stay quick" {
  policy: Policy<Int> = each(:keep_left, :keep_right, :merge(larger), :make_new)
  items = List.filled_by(size, n => n)
  var numbers = Numbers.connect(items, unit)
  for round in 0..100_000 {
    _ = numbers.swap(1, size - 2, policy, unit)
    expect numbers.items[1] == if round % 2 == 0 { size - 2 } else { 1 }
  }

  expect numbers.items == items and numbers.joints.size == size - 1
}

// These items and their joints take 320 kB. That leaves plenty of room to edit them, but not for
// each of a hundred edits to leave a list of that length behind.
const long = 20_000
const limits = tasks.Limits { memory: 4_000_000 }

test "a joint that a long cut discards doesn't hold on to the run's memory" {
  kept = tasks.isolated(limits, f: () => {
    var numbers = Numbers.connect(List.filled(long, 0), unit)
    var history = List<List<Int>>()
    for _ in 0..100 {
      (run, discarded) = numbers.cut(1, long - 1, :keep_left, unit)
      _ = numbers.insert_all(1, run, :keep_left, unit)
      history.push(discarded)
    }

    history.sum(joints => joints.size)
  })

  expect kept == 100
}

// Makes each edit reach across the sequence, and keeps every short list that it returns. The
// sequence ends up with as many items as it had.
fn edit_far_and_wide(edit numbers: Numbers, policy: Policy<Int>, edit kept: List<List<Int>>) {
  for (start, end) in [(0, long - 1), (1, long - 1), (1, long), (0, long)] {
    (run, discarded) = numbers.cut(start, end, policy, unit)
    kept.push(discarded)
    kept.push(numbers.insert_all(start, run, policy, unit))
    kept.push(numbers.reverse_range(start, end, policy, unit))
    kept.push(numbers.move_range(start, end, if start > 0 { 0 } else { long - end }, policy, unit))
  }

  kept.push(numbers.append(numbers.split_off(1), policy, unit))
  kept.push(numbers.prepend(numbers.split_off(1), policy, unit))
  kept.push(numbers.move(1, long - 2, policy, unit))
  kept.push(numbers.swap(1, long - 2, policy, unit))
  kept.push(numbers.reverse(policy, unit))
  kept.push(numbers.remove(1, policy, unit).1)
  kept.push(numbers.insert(1, 0, policy, unit))

  keep_parts(numbers.cut(1, 3, policy, unit).0, edit kept)
  keep_parts(numbers.split_off(long - 4), edit kept)
  for _ in 0..4 { kept.push(numbers.push(0, policy, unit)) }
}

fn keep_parts(take run: Numbers, edit kept: List<List<Int>>) {
  (items, joints) = run.into_parts()
  kept.push(items)
  kept.push(joints)
}

test "nothing short that an edit returns holds on to a long sequence's memory" {
  policy: Policy<Int> = each(:keep_left, :keep_right, :merge(larger), :make_new)
  final_size = tasks.isolated(limits, f: () => {
    var numbers = Numbers.connect(List.filled(long, 0), unit), kept = List<List<Int>>()
    for _ in 0..100 { edit_far_and_wide(edit numbers, policy, edit kept) }
    numbers.items.size
  })

  expect final_size == long
}

test "nothing short that a filter, a sort or a rearrangement returns holds on to its memory" {
  policy: Policy<Int> = each(:keep_left, :keep_right, :merge(larger), :make_new)
  final_size = tasks.isolated(limits, f: () => {
    var numbers = Numbers.connect(List.filled_by(long, n => n), unit), kept = List<List<Int>>()
    for round in 1..=50 {
      (filtered, first_discarded) = numbers.filter(n => n != round, policy, unit)
      var order = List.filled_by(numbers.items.size - 1, at => at)
      order.swap(1, 3)
      (left_out, next_discarded) = numbers.rearrange(order, policy, unit)
      kept.push(filtered)
      kept.push(first_discarded)
      kept.push(left_out)
      kept.push(next_discarded)
      kept.push(numbers.sort_by(n => n, policy, unit))
    }

    numbers.items.size
  })

  expect final_size == long - 100
}

fn add(left: Int, right: Int) -> Int { left + right }

test "the even items of a million are kept, and their joints are added up" {
  var numbers = Numbers.connect(List.filled_by(size, n => n), unit)
  (removed, discarded) = numbers.filter(n => n % 2 == 0, :merge(add), unit)
  expect numbers.items == List.filled_by(size / 2, n => 2 * n)
  expect numbers.joints == List.filled(size / 2 - 1, 2)
  expect removed == List.filled_by(size / 2, n => 2 * n + 1) and discarded == [1]
}

// README.md's quick merge. If the package copied the left joint to pass it in, this would run out
// of time.
fn run_together(take left: Text, right: Text) -> Text {
  left.add(right)
  left
}

test "a million texts are merged quickly by adding to the left one" {
  var words = Sequence<Int, Text>.connect(List.filled_by(size, n => n), (_, _) => ", ")
  _ = words.filter(n => n == 0 or n == size - 1, :merge(run_together), (_, _) => "*")
  expect words.joints == [", ".repeat(size - 1)]
}

test "a million items are shuffled, and then sorted by a key with many ties" {
  policy: Policy<Int> = each(:keep_left, :keep_right, :merge(add), :make_new)
  var numbers = Numbers.connect(List.filled_by(size, n => n), unit)
  var order = copy numbers.items, rng = random.new(1)
  rng.shuffle(edit order)
  _ = numbers.rearrange(order, policy, unit)
  expect numbers.items == order

  _ = numbers.sort_by(n => n % 3, policy, unit)
  expect numbers.items == [0, 1, 2].flat_map(key => order.filter(n => n % 3 == key))
}

// These orders would take hours if each place searched afresh for a spare, or through a whole gap.
test "a million items stay quick where many places take a spare, or span a long gap" {
  policy: Policy<Int> = each(:keep_right, :merge(add))
  swapped_pairs = List.filled_by(size, n => n ^ 1)
  zigzag = List.filled_by(size / 2, n => if n % 2 == 0 { n / 2 } else { size - 1 - n / 2 })
  ends: List<Int> = [size - 1, 0]
  for order in [swapped_pairs, zigzag, ends] {
    var numbers = Numbers.connect(List.filled_by(size, n => n), unit)
    _ = numbers.rearrange(order, policy, unit)
    expect numbers.items == order
  }
}
