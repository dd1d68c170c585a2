part of proved

pub fn append(
  edit numbers: Numbers,
  other: Numbers,
  policy: Policy<Int>,
  edit maker: Maker,
) -> List<Int> {
  require maker.made.is_empty()

  claim never panics
  claim fails == (Maker.next failed) and is_asked_once_per_request()
  claim before Maker.next { Maker.next never failed }
  claim if succeeds { is_as_requested(numbers) } else { numbers == old numbers }
  claim if succeeds {
    is_permutation(numbers.joints + result, old numbers.joints + other.joints + maker.made)
  }

  claim if succeeds and are_distinct(numbers.items) {
    neighbors_kept_joints(old numbers, numbers) and neighbors_kept_joints(other, numbers)
  }

  numbers.append(other, policy, (left, right) => maker.next(left, right))
}

// Splitting a sequence anywhere and joining it again gives it back, with nothing made or discarded.
pub fn split_and_rejoin(
  edit numbers: Numbers,
  at: Int,
  policy: Policy<Int>,
  edit maker: Maker,
) -> List<Int> {
  require 0 <= at <= numbers.items.size, policy is not :make_new

  claim never panics
  claim succeeds and result.is_empty() and numbers == old numbers and maker == old maker

  rest = numbers.split_off(at)
  numbers.append(rest, policy, (left, right) => maker.next(left, right))
}
