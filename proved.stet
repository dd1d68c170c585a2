// The terms that the proofs in proofs/ share. The package's users can't import any of this. The
// claims of a function that takes a closure are proved for the calls that those files make.
//
// The edits' own claims say where each joint goes. Those in proofs/ rule out the harm, without
// reference to positions: a joint that's lost or reported twice, neighbors whose joint changes, or
// a panic. They write the ranges out again, so that an edit can't narrow its own unnoticed.

part proofs/access, proofs/connect, proofs/insert, proofs/remove, proofs/ends, proofs/reverse
part proofs/move, proofs/swap, proofs/orders, proofs/short_forms

import ./jointed { BadPosition, Policy, Sequence }

pub type Numbers = Sequence<Int, Int>

pub data OutOfJoints {}

// Stands for any `make` at all, since `supply` may hold any answers. A none makes just that call
// fail, so an edit that tried again could get a joint.
pub data Maker { supply: List<Int?>, asked: List<(Int, Int?)>, made: List<Int> }

fn Maker.next(edit self, left: Int, right: Int?) -> Int fails OutOfJoints {
  @asked.push((left, right))
  answer = @supply.pop() else fail OutOfJoints {}
  joint = answer else fail OutOfJoints {}
  @made.push(joint)
  joint
}

pub data Undecided {}

// Stands for any test or key at all, in the way that a Maker stands for any `make`.
pub data Judge { supply: List<Int?>, asked: List<Int> }

fn Judge.rate(edit self, item: Int) -> Int fails Undecided {
  @asked.push(item)
  answer = @supply.pop() else fail Undecided {}
  answer else fail Undecided {}
}

// Whether any two items that are neighbors in both, in either order, have the same joint in both.
// This knows nothing of the edit, and goes by the items' values alone.
spec fn neighbors_kept_joints(before: Numbers, after: Numbers) -> Bool {
  every i in 1..before.items.size {
    every j in 1..after.items.size {
      (a, b) = (before.items[i - 1], before.items[i])
      (c, d) = (after.items[j - 1], after.items[j])
      if (a == c and b == d) or (a == d and b == c) { before.joints[i - 1] == after.joints[j - 1] }
    }
  }
}

// Whether each joint that `make` returned is between the items that `make` was given. The edits'
// own claims go by calls of `request`, so they wouldn't notice if that passed on the wrong items.
spec fn is_as_requested(numbers: Numbers) -> Bool {
  every Maker.next(_, left, right) returned joint {
    any at in 0..numbers.joints.size { links(numbers, at, left, joint, right) }
  }
}

spec fn links(numbers: Numbers, at: Int, left: Int, joint: Int, right: Int?) -> Bool {
  0 <= at < numbers.joints.size
    and numbers.items[at] == left
    and numbers.joints[at] == joint
    and numbers.items.get(at + 1) == right
}

// The edits' own claims count the calls of `request`, and wouldn't see one that went round it.
spec fn is_asked_once_per_request() -> Bool { Maker.next.calls.size == jointed.request.calls.size }

// Whether `after` has each of the joints in `before` just once, except that two of them may have
// given way to what they merge into.
spec fn is_kept_or_merged(
  after: [Int],
  before: [Int],
  combine: fn(take Int, take Int) -> Int,
) -> Bool {
  is_permutation(after, before) or any left in before {
    any right in before {
      is_permutation(after + [left, right], before + [combine(left, right)])
    }
  }
}

spec fn are_distinct(items: [Int]) -> Bool {
  every i in 0..items.size {
    every j in 0..items.size { i == j or items[i] != items[j] }
  }
}
