// `filter`, `sort_by` and `rearrange` each work out an order (order.stet), and leave the rest to
// `apply_order`. That has three stages:
// 1. choose.stet makes a plan (plan.stet) of where each joint will come from.
// 2. request.stet asks for the plan's new joints. Only this stage can fail.
// 3. carry_out.stet moves the items and joints. Only this stage changes the sequence.

part of jointed

// Puts the items in a valid order, and returns the removed items and the discarded joints.
fn Sequence.apply_order<Item: Owned, Joint: Owned, E>(
  edit self,
  order: Order,
  policy: Policy<Joint>,
  make: fn(Item, read Item?) -> Joint fails E,
) -> (List<Item>, List<Joint>) fails E {
  require order.item_count == @items.size

  claim fails == (request failed)
  claim if fails { identical(self, old self) }
  claim if succeeds {
    @is_rearranged(old self, order.positions, policy, result.0, result.1)
  }

  claim if succeeds and policy is not :merge(_) {
    @joints.size + result.1.size == old @joints.size + request.calls.size
      and every joint in old @joints + @joints + result.1 {
        (@joints + result.1).count_of(joint) == (old @joints).count_of(joint)
          or any request<Item, Joint> returned made { identical(made, joint) }
      }
  }

  plan = plan_joints(order, @joints.size, policy)
  made = @request_planned(order, plan, make)
  prove every joint in present(made) {
    any request<Item, Joint> returned answer { identical(answer, joint) }
  }

  @carry_out(order.positions, plan, made, policy)
}

// All that `rearrange` does when it succeeds. A filter and a sort claim the same, of their orders.
spec fn Sequence.is_rearranged(
  self,
  before: Sequence<Item, Joint>,
  positions: [Int],
  policy: Policy<Joint>,
  removed: [Item],
  discarded: [Joint],
) -> Bool {
  is_valid_order(positions, before.items.size)
    and is_gathered(before.items, positions, @items, removed)
    and @has_trailing() == (before.has_trailing() and @items.size > 0)
    and @follows(
      plan_joints(Order(positions, before.items.size), before.joints.size, policy),
      before.joints,
      policy,
      discarded,
    )
    and @uses_every_request()
}

// Whether this edit kept, merged, asked for and discarded just the joints that the plan says.
spec fn Sequence.follows(
  self,
  plan: Plan,
  before: [Joint],
  policy: Policy<Joint>,
  discarded: [Joint],
) -> Bool {
  @joints.size == plan.origins.size
    and every place, origin in plan.origins {
      if origin is :new {
        @is_newly_made(place)
      } else {
        origin.gives(@joints[place], before, policy)
      }
    }
    and request.calls.size == plan.origins.count(origin => origin is :new)
    and identical(discarded, picked(before, at => plan.destinations.get(at) is some(none)))
}
