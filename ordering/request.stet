// Asks for a plan's new joints, while the sequence is still as it was.

part of jointed

// Asks for the plan's new joints from left to right. The result is none at its other places.
fn Sequence.request_planned<Item: Owned, Joint: Owned, E>(
  self,
  order: Order,
  plan: Plan,
  make: fn(Item, read Item?) -> Joint fails E,
) -> List<Joint?> fails E {
  require order.item_count == @items.size, plan.fits(order)

  claim if succeeds {
    result.size == plan.origins.size
      and every place, origin in plan.origins { (origin is :new) == (result[place] is not none) }
  }

  claim fails == (request failed)
  claim if succeeds {
    request.calls.size == plan.origins.count(origin => origin is :new)
  }

  claim if succeeds { @was_asked_for(result, order.positions) }
  claim if succeeds { present(result).size == request.calls.size }

  var made = List<Joint?>()
  for place, origin in plan.origins {
    invariant request.calls.size == plan.origins[..place].count(each => each is :new)
    invariant made.size == place and @was_asked_for(made, order.positions)

    if origin is :new {
      (left, right) = order.sides(place)
      made.push(some(request(@items[left], @items.get(right), make)))
    } else {
      made.push(none)
    }
  }

  made
}

// Whether the joints in `made` are just those that were asked for, each with its place's items.
spec fn Sequence.was_asked_for(self, made: [Joint?], positions: [Int]) -> Bool {
  every place, entry in made {
    entry is none or any request<Item, Joint>(left, right) returned joint {
      @will_link(made, positions, place, left, joint, right)
    }
  }
    and every request<Item, Joint>(left, right) returned joint {
      any place in 0..made.size { @will_link(made, positions, place, left, joint, right) }
    }
}

spec fn Sequence.will_link(
  self,
  made: [Joint?],
  positions: [Int],
  place: Int,
  left: Item,
  joint: Joint,
  right: read Item?,
) -> Bool {
  0 <= place < made.size <= positions.size
    and made[place] is some(entry)
    and identical(entry, joint)
    and 0 <= positions[place] < @items.size
    and identical(left, @items[positions[place]])
    and identical(right, @items.get(positions.get(place + 1) else @items.size))
}
