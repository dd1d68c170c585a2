part of jointed

// The first position in its list that `rearrange` couldn't use.
pub type BadPosition = out_of_range(Int) | repeated(Int)

BadPosition is Shown {
  fn text(self) -> Text {
    match self {
      :out_of_range(at) => "position {at} is out of range"
      :repeated(at) => "position {at} is repeated"
    }
  }
}

// Puts the items in the order that `order` lists their positions, and removes those that it leaves
// out. Returns the removed items and the discarded joints, each in the order that they had.
pub fn Sequence.rearrange<Item: Owned, Joint: Owned, E>(
  edit self,
  order: [Int],
  policy: Policy<Joint>,
  make: fn(Item, read Item?) -> Joint fails E,
) -> (List<Item>, List<Joint>) fails BadPosition | E {
  check_order(order, @items.size)
  @reorder(order, policy, make)
}

fn check_order(order: [Int], item_count: Size) fails BadPosition {
  claim succeeds == is_valid_order(order, item_count)

  var is_listed = List.filled(item_count, false)
  for done, at in order {
    invariant is_valid_order(order[..done], item_count)
    invariant every i in 0..item_count { is_listed[i] == order[..done].has(i) }

    if at < 0 or at >= item_count { fail :out_of_range(at) }
    if is_listed[at] { fail :repeated(at) }
    is_listed[at] = true
  }
}

// Does what `rearrange` does, for an order that's known to be valid.
fn Sequence.reorder<Item: Owned, Joint: Owned, E>(
  edit self,
  order: [Int],
  policy: Policy<Joint>,
  make: fn(Item, read Item?) -> Joint fails E,
) -> (List<Item>, List<Joint>) fails E {
  proved require is_valid_order(order, @items.size)

  plan = plan_joints(order, @items.size, @joints.size, policy)
  made = @request_planned(order, plan, make)

  Sequence { items: old_items, joints: old_joints } = replace(edit self, Sequence.new())
  (items, removed) = gather_items(old_items, order)
  (joints, discarded) = gather_joints(old_joints, made, plan, policy)
  self = Sequence { items, joints }
  (removed, discarded)
}

// Asks for the plan's new joints from left to right. The result is none at its other places.
fn Sequence.request_planned<Item: Owned, Joint: Owned, E>(
  self,
  order: [Int],
  plan: Plan,
  make: fn(Item, read Item?) -> Joint fails E,
) -> List<Joint?> fails E {
  proved require is_valid_order(order, @items.size), plan.fits(order, @items.size)

  claim if succeeds {
    result.size == plan.origins.size
      and every place, origin in plan.origins { (origin is :new) == (result[place] is not none) }
  }

  var made = List<Joint?>()
  for place, origin in plan.origins {
    if origin is :new {
      (left, right) = sides(order, @items.size, place)
      made.push(some(request(@items[left], @items.get(right), make)))
    } else {
      made.push(none)
    }
  }

  made
}

// Returns the items that `order` lists, and the rest.
fn gather_items<Item: Owned>(take items: List<Item>, order: [Int]) -> (List<Item>, List<Item>) {
  proved require is_valid_order(order, items.size)

  claim result.0.size == order.size

  var pool = into_pool(items), gathered = List<Item>()
  for done, at in order {
    invariant every i, entry in pool { (entry is none) == order[..done].has(i) }

    gathered.push(pool[at].take() else never)
  }

  (gathered, leftovers(pool))
}

// Returns a joint for each of the plan's places, and the old joints that it doesn't use.
fn gather_joints<Joint: Owned>(
  take joints: List<Joint>,
  take made: List<Joint?>,
  plan: Plan,
  policy: Policy<Joint>,
) -> (List<Joint>, List<Joint>) {
  proved require joints.size == plan.places.size, made.size == plan.origins.size
  proved require every place, origin in plan.origins {
    (origin is :new) == (made[place] is not none)
  }

  proved require policy is :merge(_) or every origin in plan.origins { origin is not :merged(_, _) }

  claim result.0.size == plan.origins.size

  var pool = into_pool(joints), gathered = List<Joint>()
  for place, origin in plan.origins {
    invariant pool.size == plan.places.size
    invariant every at, entry in pool {
      (entry is none) == (plan.places[at] is some(used) and used < place)
    }

    invariant every i in place..made.size { identical(made[i], (old made)[i]) }

    joint = match origin {
      :kept(at) => pool[at].take() else never
      :merged(start, end) => {
        :merge(combine) = policy else never
        take_merged(edit pool, start, end, combine)
      }
      :new => made[place].take() else never
    }

    gathered.push(joint)
  }

  (gathered, leftovers(pool))
}

fn take_merged<Joint: Owned>(
  edit pool: List<Joint?>,
  start: Int,
  end: Int,
  combine: fn(take Joint, take Joint) -> Joint,
) -> Joint {
  proved require 0 <= start < end <= pool.size, every at in start..end { pool[at] is not none }

  claim pool.size == old pool.size
  claim every at, entry in pool {
    if start <= at < end { entry is none } else { identical(entry, (old pool)[at]) }
  }

  var joint = pool[start].take() else never
  for at in start + 1..end { joint = combine(joint, pool[at].take() else never) }
  joint
}

// A pool lets values that can't be copied be taken out in any order, without shifting the others.
fn into_pool<T: Owned>(take values: List<T>) -> List<T?> {
  claim result.size == old values.size
  claim every at, entry in result { entry is some(value) and identical(value, (old values)[at]) }

  var pool = List<T?>()
  for value in take values { pool.push(some(value)) }
  pool
}

// These get a list of their own, so that a few of them don't hold on to the whole pool's memory.
fn leftovers<T: Owned>(take pool: List<T?>) -> List<T> {
  var values = List<T>()
  for entry in take pool {
    if take entry is some(value) { values.push(value) }
  }

  values
}
