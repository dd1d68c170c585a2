// A plan says which joint goes to each place. It holds positions alone, so nothing has to be copied
// or changed until every new joint has been made.

part of jointed

// Where a place's joint comes from: one old joint, a range of them, or `make`.
type Origin = kept(Int) | merged(Int, Int) | new

// `origins` has an entry for each place, which is `:new` until a step fills it. `destinations` has
// one for each old joint: the place that it goes to, or none while it's unused.
type Plan { origins: List<Origin>, destinations: List<Int?> }
  // The two lists agree, so no joint goes to two places.
  claim every place, origin in @origins {
    match origin {
      :kept(at) => 0 <= at < @destinations.size and @destinations[at] == place
      :merged(start, end) => 0 <= start < end <= @destinations.size
        and every at in start..end { @destinations[at] == place }
      :new => true
    }
  }
  claim every at, entry in @destinations {
    if entry is some(place) { 0 <= place < @origins.size and @origins[place].includes(at) }
  }

// Whether the plan has a place for each joint that the order needs.
fn Plan.fits(self, order: Order) -> Bool {
  order.item_count - 1 <= @destinations.size <= order.item_count
    and @origins.size == max(order.positions.size - Int(@destinations.size < order.item_count), 0)
}

fn Plan.keep(edit self, place: Int, at: Int) {
  require 0 <= place < @origins.size, 0 <= at < @destinations.size
  proved require @origins[place] is :new, @destinations[at] is none

  @origins[place] = :kept(at)
  @destinations[at] = place
}

fn Plan.merge(edit self, place: Int, start: Int, end: Int) {
  require 0 <= place < @origins.size, 0 <= start < end <= @destinations.size
  proved require @origins[place] is :new, every at in start..end { @destinations[at] is none }

  @origins[place] = :merged(start, end)
  @destinations[start..end].fill(place)
}

// Whether these are all that it takes to carry the plan out.
spec fn Plan.is_ready<Joint: Owned>(
  self,
  joints: [Joint],
  made: [Joint?],
  policy: Policy<Joint>,
) -> Bool {
  joints.size == @destinations.size
    and made.size == @origins.size
    and every place, origin in @origins { (origin is :new) == (made[place] is not none) }
    and (policy is :merge(_) or every origin in @origins { origin is not :merged(_, _) })
}

spec fn Origin.includes(self, at: Int) -> Bool {
  match self {
    :kept(only) => at == only
    :merged(start, end) => start <= at < end
    :new => false
  }
}

spec fn Origin.gives<Joint: Owned>(
  self,
  joint: Joint,
  before: [Joint],
  policy: Policy<Joint>,
) -> Bool {
  match self {
    :kept(at) => 0 <= at < before.size and identical(joint, before[at])
    :merged(start, end) => 0 <= start < end <= before.size
      and identical(merge_of(before, start, end, policy), some(joint))
    :new => false
  }
}

// What `start..end` merge into: the first with the second, that with the third, and so on. It's
// none if the merge function doesn't return.
spec fn merge_of<Joint: Owned>(
  joints: [Joint],
  start: Int,
  end: Int,
  policy: Policy<Joint>,
) -> Joint? {
  require 0 <= start < end <= joints.size
  decreases end - start

  :merge(combine) = policy else return none
  if end - start == 1 { return some(joints[start]) }
  earlier = try merge_of(joints, start, end - 1, policy)
  next = joints[end - 1]

  // A user's merge may panic or run forever, so a proof can only use its result where it has one.
  if combine(earlier, next) returns merged { return some(merged) }
  none
}
