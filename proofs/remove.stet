part of proved

pub fn cut(
  edit numbers: Numbers,
  start: Int,
  end: Int,
  policy: Policy<Int>,
  edit maker: Maker,
) -> (Numbers, List<Int>) {
  require 0 <= start <= end <= numbers.items.size, maker.made.is_empty()

  claim never panics
  claim fails == (Maker.next failed) and is_asked_once_per_request()
  claim before Maker.next { Maker.next never failed }
  claim if succeeds { is_as_requested(numbers) } else { numbers == old numbers }
  claim if succeeds and policy is not :merge(_) {
    is_permutation(numbers.joints + result.0.joints + result.1, old numbers.joints + maker.made)
  }

  claim if succeeds and policy is :merge(combine) {
    is_kept_or_merged(
      numbers.joints + result.0.joints + result.1,
      old numbers.joints + maker.made,
      combine,
    )
  }

  claim if are_distinct(old numbers.items) { neighbors_kept_joints(old numbers, numbers) }
  claim if succeeds and are_distinct(old numbers.items) {
    neighbors_kept_joints(old numbers, result.0)
  }

  spec before = numbers.joints
  (run, discarded) = numbers.cut(start, end, policy, (left, right) => maker.next(left, right))
  spec after = numbers.joints + run.joints + discarded
  spec closes_gap = 0 < start < end <= before.size
  prove if policy is :merge(_) and not closes_gap { is_permutation(after, before + maker.made) }
  prove if policy is :merge(combine) and closes_gap {
    (left, right) = (before[start - 1], before[end - 1])
    is_permutation(after + [left, right], before + maker.made + [combine(left, right)])
  } by {
    prove numbers.joints == before[..start - 1] + [numbers.joints[start - 1]] + before[end..]

    // The old joints are the same, but with the run and the two beside it for the merged one.
    prove before
      == before[..start - 1] + [before[start - 1]] + run.joints + [before[end - 1]] + before[end..]
  }

  (run, discarded)
}
