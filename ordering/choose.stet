// Chooses the joints for items that are put in a new order, by the policy.

part of jointed

// Takes the first four of the steps in README.md. The places that they leave empty stay `:new`.
fn plan_joints<Joint: Owned>(order: Order, joint_count: Size, policy: Policy<Joint>) -> Plan {
  require order.item_count - 1 <= joint_count <= order.item_count

  claim result.destinations.size == joint_count and result.fits(order)
  claim policy is :merge(_) or every origin in result.origins { origin is not :merged(_, _) }
  claim every place, origin in result.origins {
    first_choice = chosen_origin(order, joint_count, policy, place)
    if first_choice is not :new or policy is :make_new { origin == first_choice }
  }

  // Any other place gets the first joint that's left by those steps and by the places before it.
  claim every place, origin in result.origins {
    if policy is not :make_new and chosen_origin(order, joint_count, policy, place) is :new {
      origin is not :merged(_, _) and every at, entry in result.destinations {
        (origin is :kept(spare) and spare <= at)
          or (entry is some(other)
            and (other < place or chosen_origin(order, joint_count, policy, other) is not :new))
      }
    }
  }

  place_count = if order.positions.is_empty() {
    0
  } else {
    order.positions.size - (order.item_count - joint_count)
  }

  var plan = Plan {
    origins: List.filled(place_count, :new),
    destinations: List.filled(joint_count, none),
  }

  plan.keep_between_neighbors(order)
  if policy is :merge(_) { plan.merge_across_removed(order) }
  if policy is not :make_new {
    plan.keep_from_side(order, from_right: policy is :keep_right)
    prove every place, origin in plan.origins {
      origin == chosen_origin(order, joint_count, policy, place)
    }

    plan.use_spares()
  }

  plan
}

fn Plan.keep_between_neighbors(edit self, order: Order) {
  require @fits(order)
  proved require every origin in @origins { origin is :new }

  claim @origins.size == old @origins.size and @destinations.size == old @destinations.size
  claim every place, origin in @origins { origin == spanning_origin(order, place, false) }

  for place in 0..@origins.size {
    (left, right) = order.sides(place)
    if (left - right).abs() == 1 { @keep(place, min(left, right)) }
  }
}

fn Plan.merge_across_removed(edit self, order: Order) {
  require @fits(order)
  proved require every place, origin in @origins { origin == spanning_origin(order, place, false) }

  claim @origins.size == old @origins.size and @destinations.size == old @destinations.size
  claim every place, origin in @origins { origin == spanning_origin(order, place, true) }

  var stays = List.filled(order.item_count, false)
  for at in order.positions { stays[at] = true }

  for place in 0..@origins.size {
    (left, right) = order.sides(place)
    (start, end) = (min(left, right), max(left, right))
    prove if end - start > 1 {
      is_gap(order, start, end) == not stays[start + 1..end].has(true)
    }

    // The search stops at the first item that stays, so no removed item is passed more than twice.
    if end - start > 1 and not stays[start + 1..end].has(true) { @merge(place, start, end) }
  }
}

fn Plan.keep_from_side(edit self, order: Order, from_right: Bool) {
  require @fits(order)

  claim @origins.size == old @origins.size and @destinations.size == old @destinations.size
  claim every place, origin in @origins {
    origin == (old self).offered(place, side_joint(order, place, from_right))
  }

  for place in 0..@origins.size {
    (left, right) = order.sides(place)
    at = if from_right { right - 1 } else { left }
    if @origins[place] is :new and 0 <= at < @destinations.size and @destinations[at] is none {
      @keep(place, at)
    }
  }
}

fn Plan.use_spares(edit self) {
  claim @origins.size == old @origins.size and @destinations.size == old @destinations.size
  claim every place in 0..@origins.size { @has_first_spare(old self, place) }

  var spare = 0
  for place in 0..@origins.size {
    // No joint before `spare` is left, so the search never has to go back.
    invariant 0 <= spare <= @destinations.size and @is_used_up(old self, spare, place)

    if @origins[place] is not :new { continue }
    while spare < @destinations.size and @destinations[spare] is not none { spare += 1 }

    if spare == @destinations.size { return }
    @keep(place, spare)
  }
}

// What the first two steps give a place: the joints that lay between its items, if any.
spec fn spanning_origin(order: Order, place: Int, merges: Bool) -> Origin {
  (left, right) = (
    order.positions.get(place) else order.item_count,
    order.positions.get(place + 1) else order.item_count,
  )
  (start, end) = (min(left, right), max(left, right))
  if end - start == 1 {
    :kept(start)
  } else if merges and is_gap(order, start, end) {
    :merged(start, end)
  } else {
    :new
  }
}

// Whether all the items between two positions are removed.
spec fn is_gap(order: Order, start: Int, end: Int) -> Bool {
  every at in order.positions { at <= start or at >= end }
}

// What the first three steps give a place.
spec fn chosen_origin<Joint: Owned>(
  order: Order,
  joint_count: Size,
  policy: Policy<Joint>,
  place: Int,
) -> Origin {
  merges = policy is :merge(_)
  spanning = spanning_origin(order, place, merges)
  at = side_joint(order, place, policy is :keep_right)
  is_unused = 0 <= at < joint_count
    and every other in 0..order.positions.size - (order.item_count - joint_count) {
      not spanning_origin(order, other, merges).includes(at)
    }

  if spanning is :new and policy is not :make_new and is_unused { :kept(at) } else { spanning }
}

// The joint that preceded a place's right item, or followed its left one.
spec fn side_joint(order: Order, place: Int, from_right: Bool) -> Int {
  if from_right {
    (order.positions.get(place + 1) else order.item_count) - 1
  } else {
    order.positions.get(place) else order.item_count
  }
}

// A place's origin once it's been offered the joint at `at`.
spec fn Plan.offered(self, place: Int, at: Int) -> Origin {
  require 0 <= place < @origins.size

  if @origins[place] is :new and 0 <= at < @destinations.size and @destinations[at] is none {
    :kept(at)
  } else {
    @origins[place]
  }
}

// Whether a place has what it had in `before`, or else the first joint that was left for it, if
// any.
spec fn Plan.has_first_spare(self, before: Plan, place: Int) -> Bool {
  require 0 <= place < @origins.size, @origins.size == before.origins.size

  if before.origins[place] is not :new { return @origins[place] == before.origins[place] }
  match @origins[place] {
    :kept(spare) => @is_used_up(before, spare, place)
    :merged(_, _) => false
    :new => @is_used_up(before, @destinations.size, place)
  }
}

// Whether each joint up to `end` goes to the left of `place`, or to one that `before` had filled.
spec fn Plan.is_used_up(self, before: Plan, end: Int, place: Int) -> Bool {
  every at, entry in @destinations {
    at >= end
      or (entry is some(other) and (other < place or before.origins.get(other) is not some(:new)))
  }
}
