// Rules out the same harm for `rearrange`, `filter` and `sort_by` as for the other edits.

part of proved

spec fn are_positions(order: [Int], size: Int) -> Bool {
  are_distinct(order) and every at in order { 0 <= at < size }
}

pub fn rearrange(
  edit numbers: Numbers,
  order: [Int],
  policy: Policy<Int>,
  edit maker: Maker,
) -> (List<Int>, List<Int>) {
  spec is_valid = are_positions(order, old numbers.items.size)

  require maker.made.is_empty()

  claim never panics
  claim fails == (not is_valid or Maker.next failed) and is_asked_once_per_request()
  claim before Maker.next { Maker.next never failed }
  claim if not is_valid { fails BadPosition and maker == old maker }
  claim if fails { numbers == old numbers }
  claim if succeeds { is_permutation(numbers.items + result.0, old numbers.items) }
  claim if succeeds and policy is not :merge(_) {
    (before, after) = (old numbers.joints, numbers.joints + result.1)
    after.size == before.size + Maker.next.calls.size and every joint in before + after {
      after.count_of(joint) == before.count_of(joint) or jointed.request<Int, Int> returned joint
    }
  }

  claim if are_distinct(old numbers.items) { neighbors_kept_joints(old numbers, numbers) }

  numbers.rearrange(order, policy, (left, right) => maker.next(left, right))
}

spec fn has_any_call_failed() -> Bool { Judge.rate failed or Maker.next failed }

pub fn filter(
  edit numbers: Numbers,
  edit judge: Judge,
  policy: Policy<Int>,
  edit maker: Maker,
) -> (List<Int>, List<Int>) {
  require judge.asked.is_empty()

  claim never panics
  claim fails == has_any_call_failed()
  claim before Judge.rate { not has_any_call_failed() }
  claim before Maker.next { not has_any_call_failed() }
  claim if succeeds { judge.asked == old numbers.items } else { numbers == old numbers }
  claim if succeeds {
    Judge.rate.calls.size == old numbers.items.size and is_asked_once_per_request()
  }

  claim if succeeds { is_permutation(numbers.items + result.0, old numbers.items) }

  numbers.filter(item => judge.rate(item) > 0, policy, (left, right) => maker.next(left, right))
}

pub fn sort_by(
  edit numbers: Numbers,
  edit judge: Judge,
  policy: Policy<Int>,
  edit maker: Maker,
) -> List<Int> {
  require judge.asked.is_empty()

  claim never panics
  claim fails == has_any_call_failed()
  claim before Judge.rate { not has_any_call_failed() }
  claim before Maker.next { not has_any_call_failed() }
  claim if succeeds { judge.asked == old numbers.items } else { numbers == old numbers }
  claim if succeeds {
    Judge.rate.calls.size == old numbers.items.size and is_asked_once_per_request()
  }

  claim is_permutation(numbers.items, old numbers.items)

  numbers.sort_by(item => judge.rate(item), policy, (left, right) => maker.next(left, right))
}

// A filter goes by its test's answers. The set stands for any test that depends only on the item.
pub fn filter_by_set(
  edit numbers: Numbers,
  kept: Set<Int>,
  policy: Policy<Int>,
  edit maker: Maker,
) {
  claim before jointed.passing_positions(answers) {
    answers == (old numbers.items).map(item => kept.has(item))
  }

  _ = numbers.filter(item => kept.has(item), policy, (left, right) => maker.next(left, right))
}

// A sort goes by its keys. The map stands for any Int key that depends only on the item.
pub fn sort_by_map(
  edit numbers: Numbers,
  ranks: Map<Int, Int>,
  policy: Policy<Int>,
  edit maker: Maker,
) {
  claim before jointed.sorted_positions<Int>(keys) {
    keys == (old numbers.items).map(item => ranks.get(item) else 0)
  }

  _ = numbers.sort_by(
    item => ranks.get(item) else 0,
    policy,
    (left, right) => maker.next(left, right),
  )
}
