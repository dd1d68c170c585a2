// What the edits share. Each asks for all of its new joints before it changes anything, so that a
// `make` that fails leaves the sequence as it was.

part of jointed

// A claim can't name the calls of a parameter, so the edits only call `make` through this.
fn request<Item: Owned, Joint: Owned, E>(
  left: Item,
  right: read Item?,
  make: fn(Item, read Item?) -> Joint fails E,
) -> Joint fails E {
  make(left, right)
}

// Asks for a joint to replace the one before position `at`, if there is one, given that the item
// that's now at `arriving` will be at `at`. This and `request_after` are inline so that
// `stet check` sees when they return a joint, which it needs in order to prove `renew`'s `require`.
inline fn Sequence.request_before<Item: Owned, Joint: Owned, E>(
  self,
  at: Int,
  arriving: Int,
  make: fn(Item, read Item?) -> Joint fails E,
) -> Joint? fails E {
  if at > 0 { some(request(@items[at - 1], @items[arriving], make)) } else { none }
}

// Does the same for the joint after position `at`, which may be the trailing one.
inline fn Sequence.request_after<Item: Owned, Joint: Owned, E>(
  self,
  at: Int,
  arriving: Int,
  make: fn(Item, read Item?) -> Joint fails E,
) -> Joint? fails E {
  if at < @joints.size { some(request(@items[arriving], @items.get(at + 1), make)) } else { none }
}

// If a joint was made, puts it at `at`, and discards the one that was there.
fn Sequence.renew(edit self, at: Int, take made: Joint?, edit discarded: List<Joint>) {
  require made is none or 0 <= at < @joints.size

  if take made is some(joint) { discarded.push(replace(edit @joints[at], joint)) }
}

fn as_list<Joint: Owned>(take joint: Joint?) -> List<Joint> {
  // `stet check` can tell this from the body, except where a joint is a float.
  claim result.size == Int(old joint is not none)

  match take joint {
    some(only) => [only]
    none => []
  }
}

// Whether this edit had the joint at `at` made for the items that are now on each side of it.
spec fn Sequence.is_newly_made(self, at: Int) -> Bool {
  any request<Item, Joint>(left, right) returned joint { @links(at, left, joint, right) }
}

// Whether each joint that this edit asked for is now between the items that it was made for.
spec fn Sequence.uses_every_request(self) -> Bool {
  every request<Item, Joint>(left, right) returned joint {
    any at in 0..@joints.size { @links(at, left, joint, right) }
  }
}

spec fn Sequence.links(self, at: Int, left: Item, joint: Joint, right: read Item?) -> Bool {
  0 <= at < @joints.size
    and identical(@items[at], left)
    and identical(@joints[at], joint)
    and identical(right, @items.get(at + 1))
}
