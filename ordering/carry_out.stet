// Moves the items and joints to where an order and its plan say, once nothing can fail.

part of jointed

// Returns the removed items and the discarded joints. It takes just the order's positions, since
// reading them through an `Order` is a little slower.
fn Sequence.carry_out(
  edit self,
  positions: [Int],
  plan: Plan,
  take made: List<Joint?>,
  policy: Policy<Joint>,
) -> (List<Item>, List<Joint>) {
  require positions.size - 1 <= plan.origins.size <= positions.size
  proved require is_valid_order(positions, @items.size)
  proved require plan.is_ready(@joints, made, policy)

  claim policy is :merge(_) or is_permutation(@joints + result.1, old @joints + present(old made))

  Sequence { items: old_items, joints: old_joints } = replace(edit self, Sequence.new())
  (items, removed) = gather_items(old_items, positions)
  (joints, discarded) = gather_joints(old_joints, made, plan, policy)
  self = Sequence { items, joints }
  (removed, discarded)
}

// Returns the items that `positions` lists, and the rest.
fn gather_items<Item: Owned>(take items: List<Item>, positions: [Int]) -> (List<Item>, List<Item>) {
  proved require is_valid_order(positions, items.size)

  claim result.0.size == positions.size
  claim is_gathered(old items, positions, result.0, result.1)
  claim is_permutation(result.0 + result.1, old items)

  var pool = into_pool(items), gathered = List<Item>()
  for done, at in positions {
    invariant every i, entry in pool { (entry is none) == positions[..done].has(i) }
    invariant is_permutation(gathered + present(pool), old items)

    gathered.push(take_from(edit pool, at))
  }

  proof what_is_present(pool, old items, at => not positions.has(at))
  (gathered, leftovers(pool))
}

// Returns a joint for each of the plan's places, and the old joints that it doesn't use.
fn gather_joints<Joint: Owned>(
  take joints: List<Joint>,
  take made: List<Joint?>,
  plan: Plan,
  policy: Policy<Joint>,
) -> (List<Joint>, List<Joint>) {
  proved require plan.is_ready(joints, made, policy)

  claim result.0.size == plan.origins.size
  claim every place, origin in plan.origins {
    if origin is :new {
      (old made)[place] is some(joint) and identical(result.0[place], joint)
    } else {
      origin.gives(result.0[place], old joints, policy)
    }
  }

  claim identical(result.1, picked(old joints, at => plan.destinations.get(at) is some(none)))
  claim policy is :merge(_) or is_permutation(result.0 + result.1, old joints + present(old made))

  var pool = into_pool(joints), gathered = List<Joint>()
  for place, origin in plan.origins {
    invariant is_pool_of(pool, old joints)
    invariant policy is :merge(_)
      or is_permutation(gathered + present(pool) + present(made), old joints + present(old made))
    invariant every i, joint in gathered {
      if plan.origins[i] is :new {
        (old made)[i] is some(wanted) and identical(joint, wanted)
      } else {
        plan.origins[i].gives(joint, old joints, policy)
      }
    }

    invariant every at, entry in pool {
      (entry is none) == (plan.destinations[at] is some(used) and used < place)
    }

    invariant every i in place..made.size { identical(made[i], (old made)[i]) }

    joint = match origin {
      :kept(at) => take_from(edit pool, at)
      :merged(start, end) => take_merged(edit pool, start, end, policy)
      :new => take_from(edit made, place)
    }

    gathered.push(joint)
  }

  proof what_is_present(pool, old joints, at => plan.destinations.get(at) is some(none))
  (gathered, leftovers(pool))
}

// Takes the joints at `start..end` out of the pool, and merges them into one.
fn take_merged<Joint: Owned>(
  edit pool: List<Joint?>,
  start: Int,
  end: Int,
  policy: Policy<Joint>,
) -> Joint {
  proved require policy is :merge(_)
  proved require 0 <= start < end <= pool.size, every at in start..end { pool[at] is not none }

  // Whatever joints the pool began with, the result is what `start..end` of those merge into.
  claim every joints: List<Joint> {
    if is_pool_of(old pool, joints) {
      identical(merge_of(joints, start, end, policy), some(result))
    }
  }

  claim pool.size == old pool.size
  claim every at, entry in pool {
    if start <= at < end { entry is none } else { identical(entry, (old pool)[at]) }
  }

  :merge(combine) = policy else ruled_out()
  var joint = take_from(edit pool, start)
  for at in start + 1..end { joint = combine(joint, take_from(edit pool, at)) }

  joint
}

// Whether `after` has the items that `positions` lists, and `removed` has the rest in their old
// order.
spec fn is_gathered<Item: Owned>(
  before: [Item],
  positions: [Int],
  after: [Item],
  removed: [Item],
) -> Bool {
  after.size == positions.size
    and every i, at in positions { 0 <= at < before.size and identical(after[i], before[at]) }
    and identical(removed, picked(before, at => not positions.has(at)))
}
