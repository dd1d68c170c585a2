part of jointed

// Inserts an item after the last one, and returns the joints that were discarded.
pub fn Sequence.push<Item: Owned, Joint: Owned, E>(
  edit self,
  take item: Item,
  policy: Policy<Joint>,
  make: fn(Item, read Item?) -> Joint fails E,
) -> List<Joint> fails E {
  claim if succeeds { identical(@items, old @items + [old item]) }

  @insert(@items.size, item, policy, make)
}

// Removes and returns the items from `at` on, each with the joint that follows it. Nothing is
// discarded: the joint at the cut stays here as the trailing joint, for `append` to reuse or
// `remove_trailing` to take.
pub fn Sequence.split_off(edit self, at: Int) -> Sequence<Item, Joint> {
  require 0 <= at <= @items.size

  claim @items.size == at and identical(@items + result.items, old @items)
  claim @joints.size == min(at, old @joints.size)
    and identical(@joints + result.joints, old @joints)

  Sequence { items: @items.split_off(at), joints: @joints.split_off(min(at, @joints.size)) }
}

// Joins another sequence to the end of this one, and returns the joints that were discarded. This
// one's trailing joint goes between them, unless the policy is `:make_new`, and the result ends as
// `other` did.
pub fn Sequence.append<Item: Owned, Joint: Owned, E>(
  edit self,
  take other: Sequence<Item, Joint>,
  policy: Policy<Joint>,
  make: fn(Item, read Item?) -> Joint fails E,
) -> List<Joint> fails E {
  spec last = old @items.size - 1
  spec needs_joint = last >= 0
    and old other.items.size > 0
    and (policy is :make_new or not (old self).has_trailing())

  claim fails == (request failed)
  claim if fails {
    identical(self, old self)
  } else {
    identical(@items, old @items + old other.items)
  }

  claim request.calls.size == Int(needs_joint)
  claim if not needs_joint {
    succeeds and identical(@joints, old @joints + old other.joints) and result.is_empty()
  }

  claim if succeeds and needs_joint {
    @is_newly_made(last)
      and identical(@joints.without(last), old @joints[..last] + old other.joints)
      and identical(result, old @joints[last..])
  }

  var discarded = List<Joint>()
  can_reuse = @has_trailing() and policy is not :make_new
  if @items.size > 0 and other.items.size > 0 and not can_reuse {
    made = request(@items[@items.size - 1], other.items[0], make)
    discarded = as_list(@remove_trailing())
    @joints.push(made)
  }

  (items, joints) = other.into_parts()
  @items.append(items)
  @joints.append(joints)
  discarded
}

// Joins another sequence to the start of this one, just as if this one were appended to it.
pub fn Sequence.prepend<Item: Owned, Joint: Owned, E>(
  edit self,
  take other: Sequence<Item, Joint>,
  policy: Policy<Joint>,
  make: fn(Item, read Item?) -> Joint fails E,
) -> List<Joint> fails E {
  claim if succeeds { identical(@items, old other.items + old @items) }

  @insert_all(0, other, policy, make)
}
