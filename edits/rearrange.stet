part of jointed

// The first position in its list that `rearrange` couldn't use.
pub type BadPosition = out_of_range(Int) | repeated(Int)

BadPosition is Shown {
  fn text(self) -> Text {
    match self {
      :out_of_range(at) => "position {at} is out of range"
      :repeated(at) => "position {at} is repeated"
    }
  }
}

// Puts the items in the order that `order` lists their positions, and removes those that it leaves
// out. Returns the removed items and the discarded joints, each in the order that they had.
pub fn Sequence.rearrange<Item: Owned, Joint: Owned, E>(
  edit self,
  order: [Int],
  policy: Policy<Joint>,
  make: fn(Item, read Item?) -> Joint fails E,
) -> (List<Item>, List<Joint>) fails BadPosition | E {
  spec is_valid = is_valid_order(order, old @items.size)

  claim fails == (not is_valid or request failed)
  claim if fails { identical(self, old self) }
  claim if not is_valid { fails BadPosition and request never called }
  claim if fails BadPosition(problem) { problem.is_first_in(order, old @items.size) }
  claim if succeeds { @is_rearranged(old self, order, policy, result.0, result.1) }

  check_order(order, @items.size)
  @apply_order(order, policy, make)
}

fn check_order(order: [Int], item_count: Size) fails BadPosition {
  claim succeeds == is_valid_order(order, item_count)
  claim if succeeds { is_in_range(order, item_count) }
  claim if fails BadPosition(problem) { problem.is_first_in(order, item_count) }

  var is_listed = List.filled(item_count, false)
  for done, at in order {
    invariant every i in 0..item_count { is_listed[i] == order[..done].has(i) }

    if at < 0 or at >= item_count { fail :out_of_range(at) }
    if is_listed[at] { fail :repeated(at) }
    is_listed[at] = true
  }
}

// Puts the items in a valid order, and returns the removed items and the discarded joints.
fn Sequence.apply_order<Item: Owned, Joint: Owned, E>(
  edit self,
  order: [Int],
  policy: Policy<Joint>,
  make: fn(Item, read Item?) -> Joint fails E,
) -> (List<Item>, List<Joint>) fails E {
  require is_in_range(order, @items.size)
  proved require is_valid_order(order, @items.size)

  claim fails == (request failed)
  claim if fails { identical(self, old self) }
  claim if succeeds { @is_rearranged(old self, order, policy, result.0, result.1) }
  claim if succeeds and policy is not :merge(_) {
    @joints.size + result.1.size == old @joints.size + request.calls.size
      and every joint in old @joints + @joints + result.1 {
        (@joints + result.1).count_of(joint) == (old @joints).count_of(joint)
          or any request<Item, Joint> returned made { identical(made, joint) }
      }
  }

  plan = plan_joints(order, @items.size, @joints.size, policy)
  made = @request_planned(order, plan, make)
  prove every joint in present(made) {
    any request<Item, Joint> returned answer { identical(answer, joint) }
  }

  @carry_out(order, plan, made, policy)
}

// Puts the items and joints where the order and the plan say, now that nothing can fail.
fn Sequence.carry_out(
  edit self,
  order: [Int],
  plan: Plan,
  take made: List<Joint?>,
  policy: Policy<Joint>,
) -> (List<Item>, List<Joint>) {
  require is_in_range(order, @items.size), plan.fits(order, @items.size)
  proved require is_valid_order(order, @items.size)
  proved require plan.is_ready(@joints, made, policy)

  claim policy is :merge(_) or is_permutation(@joints + result.1, old @joints + present(old made))

  Sequence { items: old_items, joints: old_joints } = replace(edit self, Sequence.new())
  (items, removed) = gather_items(old_items, order)
  (joints, discarded) = gather_joints(old_joints, made, plan, policy)
  self = Sequence { items, joints }
  (removed, discarded)
}

// Asks for the plan's new joints from left to right. The result is none at its other places.
fn Sequence.request_planned<Item: Owned, Joint: Owned, E>(
  self,
  order: [Int],
  plan: Plan,
  make: fn(Item, read Item?) -> Joint fails E,
) -> List<Joint?> fails E {
  require is_in_range(order, @items.size), plan.fits(order, @items.size)
  proved require is_valid_order(order, @items.size)

  claim if succeeds {
    result.size == plan.origins.size
      and every place, origin in plan.origins { (origin is :new) == (result[place] is not none) }
  }

  claim fails == (request failed)
  claim if succeeds {
    request.calls.size == plan.origins.count(origin => origin is :new)
  }

  claim if succeeds { @was_asked_for(result, order) }
  claim if succeeds { present(result).size == request.calls.size }

  var made = List<Joint?>()
  for place, origin in plan.origins {
    invariant request.calls.size == plan.origins[..place].count(each => each is :new)
    invariant made.size == place and @was_asked_for(made, order)

    if origin is :new {
      (left, right) = sides(order, @items.size, place)
      made.push(some(request(@items[left], @items.get(right), make)))
    } else {
      made.push(none)
    }
  }

  made
}

spec fn BadPosition.is_first_in(self, order: [Int], item_count: Int) -> Bool {
  any i, at in order {
    is_valid_order(order[..i], item_count) and match self {
      :out_of_range(given) => given == at and not 0 <= at < item_count
      :repeated(given) => given == at and order[..i].has(at)
    }
  }
}

// All that `rearrange` does when it succeeds. A filter and a sort claim the same, of their orders.
spec fn Sequence.is_rearranged(
  self,
  before: Sequence<Item, Joint>,
  order: [Int],
  policy: Policy<Joint>,
  removed: [Item],
  discarded: [Joint],
) -> Bool {
  is_valid_order(order, before.items.size)
    and is_gathered(before.items, order, @items, removed)
    and @has_trailing() == (before.has_trailing() and @items.size > 0)
    and @follows(
      plan_joints(order, before.items.size, before.joints.size, policy),
      before.joints,
      policy,
      discarded,
    )
    and @uses_every_request()
}

// Whether this edit kept, merged, asked for and discarded just the joints that the plan says.
spec fn Sequence.follows(
  self,
  plan: Plan,
  before: [Joint],
  policy: Policy<Joint>,
  discarded: [Joint],
) -> Bool {
  @joints.size == plan.origins.size
    and every place, origin in plan.origins {
      if origin is :new {
        @is_newly_made(place)
      } else {
        origin.gives(@joints[place], before, policy)
      }
    }
    and request.calls.size == plan.origins.count(origin => origin is :new)
    and identical(discarded, picked(before, at => plan.destinations.get(at) is some(none)))
}

// Whether the joints in `made` are just those that were asked for, each with its place's items.
spec fn Sequence.was_asked_for(self, made: [Joint?], order: [Int]) -> Bool {
  every place, entry in made {
    entry is none or any request<Item, Joint>(left, right) returned joint {
      @will_link(made, order, place, left, joint, right)
    }
  }
    and every request<Item, Joint>(left, right) returned joint {
      any place in 0..made.size { @will_link(made, order, place, left, joint, right) }
    }
}

spec fn Sequence.will_link(
  self,
  made: [Joint?],
  order: [Int],
  place: Int,
  left: Item,
  joint: Joint,
  right: read Item?,
) -> Bool {
  0 <= place < made.size <= order.size
    and made[place] is some(entry)
    and identical(entry, joint)
    and 0 <= order[place] < @items.size
    and identical(left, @items[order[place]])
    and identical(right, @items.get(order.get(place + 1) else @items.size))
}
