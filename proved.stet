// This file is only here for its proofs, and the package's users can't import it. The claims of a
// function that takes a closure are proved for the calls that are made here.
//
// The edits' own claims say where each joint goes. Those below rule out the harm, without reference
// to positions: a joint that's lost or reported twice, neighbors whose joint changes, or a panic.
// The ranges are written out again here, so that an edit can't narrow its own unnoticed.

part proofs/short_forms, proofs/access, proofs/orders

import ./jointed { BadPosition, Policy, Sequence }

pub type Numbers = Sequence<Int, Int>

pub data OutOfJoints {}

// Stands for any `make` at all, since `supply` may hold any answers. A none makes just that call
// fail, so an edit that tried again could get a joint.
pub data Maker { supply: List<Int?>, asked: List<(Int, Int?)>, made: List<Int> }

fn Maker.next(edit self, left: Int, right: Int?) -> Int fails OutOfJoints {
  @asked.push((left, right))
  answer = @supply.pop() else fail OutOfJoints {}
  joint = answer else fail OutOfJoints {}
  @made.push(joint)
  joint
}

// Whether any two items that are neighbors in both, in either order, have the same joint in both.
// This knows nothing of the edit, and goes by the items' values alone.
spec fn neighbors_kept_joints(before: Numbers, after: Numbers) -> Bool {
  every i in 1..before.items.size {
    every j in 1..after.items.size {
      (a, b) = (before.items[i - 1], before.items[i])
      (c, d) = (after.items[j - 1], after.items[j])
      if (a == c and b == d) or (a == d and b == c) { before.joints[i - 1] == after.joints[j - 1] }
    }
  }
}

// Whether each joint that `make` returned is between the items that `make` was given. The edits'
// own claims go by calls of `request`, so they wouldn't notice if that passed on the wrong items.
spec fn is_as_requested(numbers: Numbers) -> Bool {
  every Maker.next(_, left, right) returned joint {
    any at in 0..numbers.joints.size { links(numbers, at, left, joint, right) }
  }
}

spec fn links(numbers: Numbers, at: Int, left: Int, joint: Int, right: Int?) -> Bool {
  0 <= at < numbers.joints.size
    and numbers.items[at] == left
    and numbers.joints[at] == joint
    and numbers.items.get(at + 1) == right
}

// The edits' own claims count the calls of `request`, and wouldn't see one that went round it.
spec fn is_asked_once_per_request() -> Bool { Maker.next.calls.size == jointed.request.calls.size }

// Whether `after` has each of the joints in `before` just once, except that two of them may have
// given way to what they merge into.
spec fn is_kept_or_merged(
  after: [Int],
  before: [Int],
  combine: fn(take Int, take Int) -> Int,
) -> Bool {
  is_permutation(after, before) or any left in before {
    any right in before {
      is_permutation(after + [left, right], before + [combine(left, right)])
    }
  }
}

spec fn are_distinct(items: [Int]) -> Bool {
  every i in 0..items.size {
    every j in 0..items.size { i == j or items[i] != items[j] }
  }
}

pub fn connect(take items: List<Int>, edit maker: Maker) -> Numbers {
  require maker.made.is_empty()

  claim never panics
  claim fails == (Maker.next failed) and is_asked_once_per_request()
  claim before Maker.next { Maker.next never failed }
  claim if succeeds { result.joints == maker.made and is_as_requested(result) }

  Numbers.connect(items, (left, right) => maker.next(left, right))
}

pub fn insert_all(
  edit numbers: Numbers,
  at: Int,
  run: Numbers,
  policy: Policy<Int>,
  edit maker: Maker,
) -> List<Int> {
  require 0 <= at <= numbers.items.size, maker.made.is_empty()

  claim never panics
  claim fails == (Maker.next failed) and is_asked_once_per_request()
  claim before Maker.next { Maker.next never failed }
  claim if succeeds { is_as_requested(numbers) } else { numbers == old numbers }
  claim if succeeds {
    is_permutation(numbers.joints + result, old numbers.joints + run.joints + maker.made)
  }

  claim if succeeds and are_distinct(numbers.items) {
    neighbors_kept_joints(old numbers, numbers) and neighbors_kept_joints(run, numbers)
  }

  numbers.insert_all(at, run, policy, (left, right) => maker.next(left, right))
}

pub fn cut(
  edit numbers: Numbers,
  start: Int,
  end: Int,
  policy: Policy<Int>,
  edit maker: Maker,
) -> (Numbers, List<Int>) {
  require 0 <= start <= end <= numbers.items.size, maker.made.is_empty()

  claim never panics
  claim fails == (Maker.next failed) and is_asked_once_per_request()
  claim before Maker.next { Maker.next never failed }
  claim if succeeds { is_as_requested(numbers) } else { numbers == old numbers }
  claim if succeeds and policy is not :merge(_) {
    is_permutation(numbers.joints + result.0.joints + result.1, old numbers.joints + maker.made)
  }

  claim if succeeds and policy is :merge(combine) {
    is_kept_or_merged(
      numbers.joints + result.0.joints + result.1,
      old numbers.joints + maker.made,
      combine,
    )
  }

  claim if are_distinct(old numbers.items) { neighbors_kept_joints(old numbers, numbers) }
  claim if succeeds and are_distinct(old numbers.items) {
    neighbors_kept_joints(old numbers, result.0)
  }

  spec before = numbers.joints
  (run, discarded) = numbers.cut(start, end, policy, (left, right) => maker.next(left, right))
  spec after = numbers.joints + run.joints + discarded
  spec closes_gap = 0 < start < end <= before.size
  prove if policy is :merge(_) and not closes_gap { is_permutation(after, before + maker.made) }
  prove if policy is :merge(combine) and closes_gap {
    (left, right) = (before[start - 1], before[end - 1])
    is_permutation(after + [left, right], before + maker.made + [combine(left, right)])
  } by {
    prove numbers.joints == before[..start - 1] + [numbers.joints[start - 1]] + before[end..]

    // The old joints are the same, but with the run and the two beside it for the merged one.
    prove before
      == before[..start - 1] + [before[start - 1]] + run.joints + [before[end - 1]] + before[end..]
  }

  (run, discarded)
}

pub fn append(
  edit numbers: Numbers,
  other: Numbers,
  policy: Policy<Int>,
  edit maker: Maker,
) -> List<Int> {
  require maker.made.is_empty()

  claim never panics
  claim fails == (Maker.next failed) and is_asked_once_per_request()
  claim before Maker.next { Maker.next never failed }
  claim if succeeds { is_as_requested(numbers) } else { numbers == old numbers }
  claim if succeeds {
    is_permutation(numbers.joints + result, old numbers.joints + other.joints + maker.made)
  }

  claim if succeeds and are_distinct(numbers.items) {
    neighbors_kept_joints(old numbers, numbers) and neighbors_kept_joints(other, numbers)
  }

  numbers.append(other, policy, (left, right) => maker.next(left, right))
}

// Splitting a sequence anywhere and joining it again gives it back, with nothing made or discarded.
pub fn split_and_rejoin(
  edit numbers: Numbers,
  at: Int,
  policy: Policy<Int>,
  edit maker: Maker,
) -> List<Int> {
  require 0 <= at <= numbers.items.size, policy is not :make_new

  claim never panics
  claim succeeds and result.is_empty() and numbers == old numbers and maker == old maker

  rest = numbers.split_off(at)
  numbers.append(rest, policy, (left, right) => maker.next(left, right))
}

pub fn reverse_range(
  edit numbers: Numbers,
  start: Int,
  end: Int,
  policy: Policy<Int>,
  edit maker: Maker,
) -> List<Int> {
  require 0 <= start <= end <= numbers.items.size, maker.made.is_empty()

  claim never panics
  claim fails == (Maker.next failed) and is_asked_once_per_request()
  claim before Maker.next { Maker.next never failed }
  claim if succeeds { is_as_requested(numbers) } else { numbers == old numbers }
  claim if succeeds {
    is_permutation(numbers.joints + result, old numbers.joints + maker.made)
  }

  claim if are_distinct(old numbers.items) { neighbors_kept_joints(old numbers, numbers) }

  numbers.reverse_range(start, end, policy, (left, right) => maker.next(left, right))
}

pub fn move_range(
  edit numbers: Numbers,
  start: Int,
  end: Int,
  to: Int,
  policy: Policy<Int>,
  edit maker: Maker,
) -> List<Int> {
  require 0 <= start <= end <= numbers.items.size,
    0 <= to <= numbers.items.size - (end - start),
    maker.made.is_empty()

  claim never panics
  claim fails == (Maker.next failed) and is_asked_once_per_request()
  claim before Maker.next { Maker.next never failed }
  claim if succeeds { is_as_requested(numbers) } else { numbers == old numbers }
  claim if succeeds and policy is not :merge(_) {
    is_permutation(numbers.joints + result, old numbers.joints + maker.made)
  }

  claim if succeeds and policy is :merge(combine) {
    is_kept_or_merged(numbers.joints + result, old numbers.joints + maker.made, combine)
  }

  claim if are_distinct(old numbers.items) { neighbors_kept_joints(old numbers, numbers) }

  spec before = numbers.joints
  discarded = numbers.move_range(start, end, to, policy, (left, right) => maker.next(left, right))

  // Naming the four places where a new joint can go keeps this proof quick.
  spec places = [min(start, to) - 1, to - 1, to + end - start - 1, max(end, to + end - start) - 1]
  prove every Maker.next(_, left, right) returned joint {
    links(numbers, places[0], left, joint, right)
      or links(numbers, places[1], left, joint, right)
      or links(numbers, places[2], left, joint, right)
      or links(numbers, places[3], left, joint, right)
  }

  prove if policy is :keep_left | :keep_right { maker.made.is_empty() }
  prove if policy is :make_new and start < end and to != start {
    (joints, low, high) = (numbers.joints, places[0], places[3])
    maker.made
      == (if low >= 0 { [joints[low]] } else { [] })
        + (if high < joints.size { [joints[high]] } else { [] })
        + (if high - low > 2 {
          [joints[places[if to > start { 1 } else { 2 }]]]
        } else {
          []
        })
  }

  prove if policy is :keep_left | :keep_right {
    is_permutation(numbers.joints + discarded, before + maker.made)
  }

  prove if policy is :merge(_) and maker.made.is_empty() {
    is_permutation(numbers.joints + discarded, before + maker.made)
  }

  prove if policy is :merge(combine) and not maker.made.is_empty() {
    0 < start < end <= before.size
      and is_permutation(
        numbers.joints + discarded + [before[start - 1], before[end - 1]],
        before + maker.made + [combine(before[start - 1], before[end - 1])],
      )
  }

  discarded
}

pub fn swap_items(
  edit numbers: Numbers,
  first: Int,
  second: Int,
  policy: Policy<Int>,
  edit maker: Maker,
) -> List<Int> {
  require 0 <= first < numbers.items.size, 0 <= second < numbers.items.size, maker.made.is_empty()

  claim never panics
  claim fails == (Maker.next failed) and is_asked_once_per_request()
  claim before Maker.next { Maker.next never failed }
  claim if succeeds { is_as_requested(numbers) } else { numbers == old numbers }
  claim if succeeds {
    is_permutation(numbers.joints + result, old numbers.joints + maker.made)
  }

  claim if are_distinct(old numbers.items) { neighbors_kept_joints(old numbers, numbers) }
  claim numbers.has_trailing() == (old numbers).has_trailing()
  claim if succeeds {
    items = old numbers.items
    numbers.items == items.with_item_at(first, items[second]).with_item_at(second, items[first])
  }

  // New joints are made from left to right.
  claim if succeeds and policy is :make_new and first != second {
    (low, high, joints) = (min(first, second), max(first, second), numbers.joints)
    maker.made
      == (if low > 0 { [joints[low - 1]] } else { [] })
        + (if high - low > 2 { [joints[low], joints[high - 1]] } else { [] })
        + (if high < joints.size { [joints[high]] } else { [] })
  }

  spec before = numbers.joints
  discarded = numbers.swap(first, second, policy, (left, right) => maker.next(left, right))

  // Taking the kinds of swap one at a time keeps this proof quick.
  spec is_balanced = is_permutation(numbers.joints + discarded, before + maker.made)
  spec is_far = (first - second).abs() > 2
  prove if policy is not :make_new { maker.made.is_empty() }
  prove if policy is not :make_new { is_balanced }
  prove if policy is :make_new and not is_far { is_balanced }
  prove if policy is :make_new and is_far { is_balanced }

  discarded
}
