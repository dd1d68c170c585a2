// Moves items and joints to their new places, once nothing can fail.

part of jointed

// Returns the items that `order` lists, and the rest.
fn gather_items<Item: Owned>(take items: List<Item>, order: [Int]) -> (List<Item>, List<Item>) {
  proved require is_valid_order(order, items.size)

  claim result.0.size == order.size
  claim is_gathered(old items, order, result.0, result.1)
  claim is_permutation(result.0 + result.1, old items)

  var pool = into_pool(items), gathered = List<Item>()
  for done, at in order {
    invariant every i, entry in pool { (entry is none) == order[..done].has(i) }
    invariant is_permutation(gathered + present(pool), old items)

    gathered.push(take_from(edit pool, at))
  }

  proof what_is_present(pool, old items, at => not order.has(at))
  (gathered, leftovers(pool))
}

// Returns a joint for each of the plan's places, and the old joints that it doesn't use.
fn gather_joints<Joint: Owned>(
  take joints: List<Joint>,
  take made: List<Joint?>,
  plan: Plan,
  policy: Policy<Joint>,
) -> (List<Joint>, List<Joint>) {
  proved require plan.is_ready(joints, made, policy)

  claim result.0.size == plan.origins.size
  claim every place, origin in plan.origins {
    if origin is :new {
      (old made)[place] is some(joint) and identical(result.0[place], joint)
    } else {
      origin.gives(result.0[place], old joints, policy)
    }
  }

  claim identical(result.1, picked(old joints, at => plan.destinations.get(at) is some(none)))
  claim policy is :merge(_) or is_permutation(result.0 + result.1, old joints + present(old made))

  var pool = into_pool(joints), gathered = List<Joint>()
  for place, origin in plan.origins {
    invariant is_pool_of(pool, old joints)
    invariant policy is :merge(_)
      or is_permutation(gathered + present(pool) + present(made), old joints + present(old made))
    invariant every i, joint in gathered {
      if plan.origins[i] is :new {
        (old made)[i] is some(wanted) and identical(joint, wanted)
      } else {
        plan.origins[i].gives(joint, old joints, policy)
      }
    }

    invariant every at, entry in pool {
      (entry is none) == (plan.destinations[at] is some(used) and used < place)
    }

    invariant every i in place..made.size { identical(made[i], (old made)[i]) }

    joint = match origin {
      :kept(at) => take_from(edit pool, at)
      :merged(start, end) => take_merged(edit pool, start, end, policy)
      :new => take_from(edit made, place)
    }

    gathered.push(joint)
  }

  proof what_is_present(pool, old joints, at => plan.destinations.get(at) is some(none))
  (gathered, leftovers(pool))
}

fn take_merged<Joint: Owned>(
  edit pool: List<Joint?>,
  start: Int,
  end: Int,
  policy: Policy<Joint>,
) -> Joint {
  proved require policy is :merge(_)
  proved require 0 <= start < end <= pool.size, every at in start..end { pool[at] is not none }

  // `joints` is what the pool began with. A `ProofOnly` parameter wouldn't do, since the Texts or
  // Lists in one may be too long to merge.
  claim every joints: List<Joint> {
    if is_pool_of(old pool, joints) {
      identical(merge_of(joints, start, end, policy), some(result))
    }
  }

  claim pool.size == old pool.size
  claim every at, entry in pool {
    if start <= at < end { entry is none } else { identical(entry, (old pool)[at]) }
  }

  :merge(combine) = policy else ruled_out()
  var joint = take_from(edit pool, start)
  for at in start + 1..end { joint = combine(joint, take_from(edit pool, at)) }

  joint
}

// A pool lets values that can't be copied be taken out in any order, without shifting the others.
fn into_pool<T: Owned>(take values: List<T>) -> List<T?> {
  claim result.size == old values.size and identical(present(result), old values)
  claim every at, entry in result { entry is some(value) and identical(value, (old values)[at]) }

  var pool = List<T?>()
  for value in take values { pool.push(some(value)) }
  pool
}

fn take_from<T: Owned>(edit pool: List<T?>, at: Int) -> T {
  proved require 0 <= at < pool.size, pool[at] is not none

  claim identical(pool, (old pool).with_item_at(at, none))
  claim (old pool)[at] is some(value) and identical(result, value)
  claim is_permutation(present(pool) + [result], present(old pool))

  prove identical(
    present(pool),
    present(pool[..at]) + present([pool[at]]) + present(pool[at + 1..]),
  )
  edit entry = pool.get(at) else ruled_out()
  value = entry.take() else ruled_out()
  prove identical(present(pool), present((old pool)[..at]) + present((old pool)[at + 1..]))
  value
}

// Stands in for `never` where it takes claims to show that a line isn't reached. Each caller still
// has to prove that. But this isn't generic, so it leaves no guard for a user's build to refuse.
fn ruled_out() -> never {
  proved require false

  panic("jointed reached a line that its proofs rule out")
}

// These get a list of their own, so that a few of them don't hold on to the whole pool's memory.
fn leftovers<T: Owned>(take pool: List<T?>) -> List<T> {
  claim identical(result, present(old pool))

  var values = List<T>()
  for entry in take pool {
    if take entry is some(value) { values.push(value) }
  }

  values
}

// Whether `after` has the items that `order` lists, and `removed` has the rest in their old order.
spec fn is_gathered<Item: Owned>(
  before: [Item],
  order: [Int],
  after: [Item],
  removed: [Item],
) -> Bool {
  after.size == order.size
    and every i, at in order { 0 <= at < before.size and identical(after[i], before[at]) }
    and identical(removed, picked(before, at => not order.has(at)))
}

// Whether these are all that it takes to carry the plan out.
spec fn Plan.is_ready<Joint: Owned>(
  self,
  joints: [Joint],
  made: [Joint?],
  policy: Policy<Joint>,
) -> Bool {
  joints.size == @destinations.size
    and made.size == @origins.size
    and every place, origin in @origins { (origin is :new) == (made[place] is not none) }
    and (policy is :merge(_) or every origin in @origins { origin is not :merged(_, _) })
}

spec fn Origin.gives<Joint: Owned>(
  self,
  joint: Joint,
  before: [Joint],
  policy: Policy<Joint>,
) -> Bool {
  match self {
    :kept(at) => 0 <= at < before.size and identical(joint, before[at])
    :merged(start, end) => 0 <= start < end <= before.size
      and identical(merge_of(before, start, end, policy), some(joint))
    :new => false
  }
}

// What `start..end` merge into: the first with the second, that with the third, and so on. It's
// none if the merge function doesn't return.
spec fn merge_of<Joint: Owned>(
  joints: [Joint],
  start: Int,
  end: Int,
  policy: Policy<Joint>,
) -> Joint? {
  require 0 <= start < end <= joints.size
  decreases end - start

  :merge(combine) = policy else return none
  if end - start == 1 { return some(joints[start]) }
  earlier = try merge_of(joints, start, end - 1, policy)
  never_returns = if combine(earlier, joints[end - 1]) returns _ { false }
  if never_returns { none } else { some(combine(earlier, joints[end - 1])) }
}

// The values whose positions pass the test, in order.
spec fn picked<T: Owned>(values: [T], is_picked: fn(Int) -> Bool) -> [T] {
  if values.is_empty() { return [] }
  last = values.size - 1
  picked(values[..last], is_picked) + if is_picked(last) { [values[last]] } else { [] }
}

spec fn present<T: Owned>(pool: [T?]) -> [T] {
  pool.flat_map(entry => if entry is some(value) { [value] } else { [] })
}

// Whether what's left in the pool is where it was in `values`.
spec fn is_pool_of<T: Owned>(pool: [T?], values: [T]) -> Bool {
  pool.size == values.size and every at, entry in pool {
    if entry is some(value) { identical(value, values[at]) }
  }
}

proof fn what_is_present<T: Owned>(pool: [T?], values: [T], is_left: fn(Int) -> Bool) {
  require is_pool_of(pool, values), every at, entry in pool { (entry is not none) == is_left(at) }

  claim identical(present(pool), picked(values, is_left))

  if not pool.is_empty() {
    what_is_present(pool[..pool.size - 1], values[..pool.size - 1], is_left)
  }
}
