// Rules out the same harm for `rearrange` as for the other edits.

part of proved

spec fn are_positions(order: [Int], size: Int) -> Bool {
  are_distinct(order) and every at in order { 0 <= at < size }
}

pub fn rearrange(
  edit numbers: Numbers,
  order: [Int],
  policy: Policy<Int>,
  edit maker: Maker,
) -> (List<Int>, List<Int>) {
  spec is_valid = are_positions(order, old numbers.items.size)

  require maker.made.is_empty()

  claim never panics
  claim fails == (not is_valid or Maker.next failed) and is_asked_once_per_request()
  claim before Maker.next { Maker.next never failed }
  claim if not is_valid { fails BadPosition and maker == old maker }
  claim if fails { numbers == old numbers }
  claim if succeeds { is_permutation(numbers.items + result.0, old numbers.items) }
  claim if succeeds and policy is not :merge(_) {
    (before, after) = (old numbers.joints, numbers.joints + result.1)
    after.size == before.size + Maker.next.calls.size and every joint in before + after {
      after.count_of(joint) == before.count_of(joint) or jointed.request<Int, Int> returned joint
    }
  }

  claim if are_distinct(old numbers.items) { neighbors_kept_joints(old numbers, numbers) }

  numbers.rearrange(order, policy, (left, right) => maker.next(left, right))
}
