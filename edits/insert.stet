part of jointed

// Inserts an item so that its position is `at`, and returns the joints that were discarded.
//
// As in every edit, `make` is given the items on each side of a joint that's needed. The one on the
// right is none only for a trailing joint, which is never asked for unless there was one already.
pub fn Sequence.insert<Item: Owned, Joint: Owned, E>(
  edit self,
  at: Int,
  take item: Item,
  policy: Policy<Joint>,
  make: fn(Item, read Item?) -> Joint fails E,
) -> List<Joint> fails E {
  require 0 <= at <= @items.size

  claim if succeeds {
    identical(@items, old @items[..at] + [old item] + old @items[at..])
  }

  @insert_all(at, Sequence { items: [item], joints: [] }, policy, make)
}

// Inserts a whole sequence before the item at `at`, and returns the joints that were discarded.
// The run's own trailing joint is there to be reused, or stays trailing if the run goes at the end.
pub fn Sequence.insert_all<Item: Owned, Joint: Owned, E>(
  edit self,
  at: Int,
  take run: Sequence<Item, Joint>,
  policy: Policy<Joint>,
  make: fn(Item, read Item?) -> Joint fails E,
) -> List<Joint> fails E {
  spec added = old run.items.size
  spec last = at + added - 1
  spec splits_joint = 0 < at <= old @joints.size
  spec own_trails = (old run).has_trailing() and at == old @items.size

  require 0 <= at <= @items.size

  claim fails == (request failed)
  claim if fails or added == 0 { identical(self, old self) }
  claim if added == 0 { succeeds and result.is_empty() and request.calls.size == 0 }
  claim if succeeds {
    identical(@items, old @items[..at] + old run.items + old @items[at..])
  }

  claim if succeeds { @has_trailing() == ((old self).has_trailing() or own_trails) }

  // Neighbors keep their joints, in both sequences.
  claim if succeeds {
    every i, joint in old @joints {
      i == at - 1 or identical(@joints[if i < at { i } else { i + added }], joint)
    }
  }

  claim if succeeds {
    every i, joint in old run.joints {
      (i == added - 1 and not own_trails) or identical(@joints[at + i], joint)
    }
  }

  // The policy chooses the joints at the run's two ends.
  claim if succeeds and added > 0 and splits_joint and policy is not :make_new {
    identical(
      @joints[if policy is :keep_right and not own_trails { last } else { at - 1 }],
      old @joints[at - 1],
    )
  }

  claim if succeeds and added > 0 and policy is :make_new {
    (at == 0 or @is_newly_made(at - 1))
      and (last == @joints.size or own_trails or @is_newly_made(last))
  }

  // Only `:make_new` discards joints, and none is asked for that isn't used.
  claim if succeeds and policy is not :make_new { result.is_empty() }
  claim if succeeds and added > 0 and policy is :make_new {
    identical(
      result,
      (if splits_joint { [old @joints[at - 1]] } else { [] })
        + (if own_trails { [] } else { old run.joints[added - 1..] }),
    )
  }

  claim if succeeds { @uses_every_request() }
  claim if succeeds {
    @joints.size + result.size == old @joints.size + old run.joints.size + request.calls.size
  }

  if run.items.is_empty() { return [] }
  (left, right) = sources(@gap_before(at), policy, run.has_trailing())
  var new_left: Joint? = none, new_right: Joint? = none
  if left is :made { new_left = request(@items[at - 1], run.items[0], make) }
  if right is :made {
    new_right = request(run.items[run.items.size - 1], @items.get(at), make)
  }

  var spares = Spares { own: run.remove_trailing() }
  if 0 < at <= @joints.size { spares.split = @joints.remove(at - 1) }

  var joints = as_list(spares.pick(left, new_left))
  (items, inner_joints) = run.into_parts()
  joints.append(inner_joints)
  joints.append(as_list(spares.pick(right, new_right)))
  @items.replace_range(at, at, items)
  @joints.replace_range(max(at - 1, 0), max(at - 1, 0), joints)
  spares.unused()
}

// Where a run is inserted. `trailing` and `end` are both after the last item, with and without a
// joint there.
type Gap = empty | start | between | trailing | end

fn Sequence.gap_before(self, at: Int) -> Gap {
  if @items.is_empty() { return :empty }
  if at == 0 { return :start }
  if at < @items.size { return :between }
  if @has_trailing() { :trailing } else { :end }
}

type Source = nothing | split | own | made

// Where the joints on the left and the right of an inserted run come from.
table sources<Joint: Owned>(gap: Gap, policy: Policy<Joint>, has_own: Bool) -> (Source, Source) {
  :empty    | _           | _     => (:nothing, :own)
  :end      | _           | _     => (:made, :own)
  :start    | :make_new   | _     => (:nothing, :made)
  :start    | _           | true  => (:nothing, :own)
  :start    | _           | false => (:nothing, :made)
  :trailing | :make_new   | true  => (:made, :own)
  _         | :make_new   | _     => (:made, :made)
  :between  | :keep_right | true  => (:own, :split)
  _         | :keep_right | false => (:made, :split)
  _         | _           | true  => (:split, :own)
  _         | _           | false => (:split, :made)
}

// The joints that an insertion may reuse: the one that was in the gap, and the run's own trailing
// joint.
type Spares<Joint: Owned> { split: Joint? = none, own: Joint? }

// This is inline so that the count of joints can be proved for every type of joint.
inline fn Spares.pick(edit self, source: Source, take made: Joint?) -> Joint? {
  match source {
    :nothing => none
    :split => @split.take()
    :own => @own.take()
    :made => made
  }
}

fn Spares.unused(take self) -> List<Joint> {
  var unused = as_list(@split)
  unused.append(as_list(@own))
  unused
}
