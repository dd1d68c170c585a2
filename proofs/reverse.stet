part of proved

pub fn reverse_range(
  edit numbers: Numbers,
  start: Int,
  end: Int,
  policy: Policy<Int>,
  edit maker: Maker,
) -> List<Int> {
  require 0 <= start <= end <= numbers.items.size, maker.made.is_empty()

  claim never panics
  claim fails == (Maker.next failed) and is_asked_once_per_request()
  claim before Maker.next { Maker.next never failed }
  claim if succeeds { is_as_requested(numbers) } else { numbers == old numbers }
  claim if succeeds {
    is_permutation(numbers.joints + result, old numbers.joints + maker.made)
  }

  claim if are_distinct(old numbers.items) { neighbors_kept_joints(old numbers, numbers) }

  numbers.reverse_range(start, end, policy, (left, right) => maker.next(left, right))
}
