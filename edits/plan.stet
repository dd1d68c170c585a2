// Chooses the joints for items that are put in a new order. It works on positions alone, so nothing
// has to be copied or changed until every new joint has been made.
//
// An `order` lists the items' old positions. A `place` is the position of a joint in the result.

part of jointed

// Where a place's joint comes from: one old joint, a range of them, or `make`.
type Origin = kept(Int) | merged(Int, Int) | new

// `origins` has an entry for each place, which is `:new` until a step fills it. `places` says where
// each old joint goes, and is none while it's unused.
type Plan { origins: List<Origin>, places: List<Int?> }

fn plan_joints<Joint: Owned>(
  order: [Int],
  item_count: Size,
  joint_count: Size,
  policy: Policy<Joint>,
) -> Plan {
  place_count = if order.is_empty() { 0 } else { order.size - (item_count - joint_count) }
  var plan = Plan {
    origins: List.filled(place_count, :new),
    places: List.filled(joint_count, none),
  }

  plan.keep_between_neighbors(order, item_count)
  if policy is :merge(_) { plan.merge_across_removed(order, item_count) }
  if policy is not :make_new {
    plan.keep_from_side(order, item_count, from_right: policy is :keep_right)
    plan.use_spares()
  }

  plan
}

// The old positions of the items on each side of a place. A trailing joint leads to one more item,
// which never moves.
fn sides(order: [Int], item_count: Size, place: Int) -> (Int, Int) {
  require 0 <= place < order.size

  (order[place], order.get(place + 1) else item_count)
}

fn Plan.keep_between_neighbors(edit self, order: [Int], item_count: Size) {
  for place in 0..@origins.size {
    (left, right) = sides(order, item_count, place)
    if (left - right).abs() == 1 { @keep(place, min(left, right)) }
  }
}

fn Plan.merge_across_removed(edit self, order: [Int], item_count: Size) {
  var stays = List.filled(item_count, false)
  for at in order { stays[at] = true }

  for place in 0..@origins.size {
    (left, right) = sides(order, item_count, place)
    (start, end) = (min(left, right), max(left, right))

    // The search stops at the first item that stays, so no removed item is passed more than twice.
    if end - start > 1 and not stays[start + 1..end].has(true) { @merge(place, start, end) }
  }
}

fn Plan.keep_from_side(edit self, order: [Int], item_count: Size, from_right: Bool) {
  for place in 0..@origins.size {
    (left, right) = sides(order, item_count, place)
    at = if from_right { right - 1 } else { left }
    if @origins[place] is :new and 0 <= at < @places.size and @places[at] is none {
      @keep(place, at)
    }
  }
}

fn Plan.use_spares(edit self) {
  var spare = 0
  for place in 0..@origins.size {
    if @origins[place] is not :new { continue }
    while spare < @places.size and @places[spare] is not none { spare += 1 }
    if spare == @places.size { return }
    @keep(place, spare)
  }
}

fn Plan.keep(edit self, place: Int, at: Int) {
  @origins[place] = :kept(at)
  @places[at] = place
}

fn Plan.merge(edit self, place: Int, start: Int, end: Int) {
  @origins[place] = :merged(start, end)
  @places[start..end].fill(place)
}
