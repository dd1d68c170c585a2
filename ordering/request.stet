// Asks for a plan's new joints, while the sequence is still as it was.

part of jointed

// Asks for the plan's new joints from left to right. The result is none at its other places.
fn Sequence.request_planned<Item: Owned, Joint: Owned, E>(
  self,
  order: [Int],
  plan: Plan,
  make: fn(Item, read Item?) -> Joint fails E,
) -> List<Joint?> fails E {
  require is_in_range(order, @items.size), plan.fits(order, @items.size)
  proved require is_valid_order(order, @items.size)

  claim if succeeds {
    result.size == plan.origins.size
      and every place, origin in plan.origins { (origin is :new) == (result[place] is not none) }
  }

  claim fails == (request failed)
  claim if succeeds {
    request.calls.size == plan.origins.count(origin => origin is :new)
  }

  claim if succeeds { @was_asked_for(result, order) }
  claim if succeeds { present(result).size == request.calls.size }

  var made = List<Joint?>()
  for place, origin in plan.origins {
    invariant request.calls.size == plan.origins[..place].count(each => each is :new)
    invariant made.size == place and @was_asked_for(made, order)

    if origin is :new {
      (left, right) = sides(order, @items.size, place)
      made.push(some(request(@items[left], @items.get(right), make)))
    } else {
      made.push(none)
    }
  }

  made
}

// Whether the joints in `made` are just those that were asked for, each with its place's items.
spec fn Sequence.was_asked_for(self, made: [Joint?], order: [Int]) -> Bool {
  every place, entry in made {
    entry is none or any request<Item, Joint>(left, right) returned joint {
      @will_link(made, order, place, left, joint, right)
    }
  }
    and every request<Item, Joint>(left, right) returned joint {
      any place in 0..made.size { @will_link(made, order, place, left, joint, right) }
    }
}

spec fn Sequence.will_link(
  self,
  made: [Joint?],
  order: [Int],
  place: Int,
  left: Item,
  joint: Joint,
  right: read Item?,
) -> Bool {
  0 <= place < made.size <= order.size
    and made[place] is some(entry)
    and identical(entry, joint)
    and 0 <= order[place] < @items.size
    and identical(left, @items[order[place]])
    and identical(right, @items.get(order.get(place + 1) else @items.size))
}
