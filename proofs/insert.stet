part of proved

pub fn insert_all(
  edit numbers: Numbers,
  at: Int,
  run: Numbers,
  policy: Policy<Int>,
  edit maker: Maker,
) -> List<Int> {
  require 0 <= at <= numbers.items.size, maker.made.is_empty()

  claim never panics
  claim fails == (Maker.next failed) and is_asked_once_per_request()
  claim before Maker.next { Maker.next never failed }
  claim if succeeds { is_as_requested(numbers) } else { numbers == old numbers }
  claim if succeeds {
    is_permutation(numbers.joints + result, old numbers.joints + run.joints + maker.made)
  }

  claim if succeeds and are_distinct(numbers.items) {
    neighbors_kept_joints(old numbers, numbers) and neighbors_kept_joints(run, numbers)
  }

  numbers.insert_all(at, run, policy, (left, right) => maker.next(left, right))
}
