// A sequence of items with joints between them, such as a route's stops and legs, or a call's
// arguments and commas.

pub module

part edits/policy, edits/shared, edits/insert, edits/remove, edits/ends, edits/reverse, edits/move
part edits/swap, edits/filter, edits/sort, edits/rearrange
part ordering/apply, ordering/order, ordering/plan, ordering/choose, ordering/request
part ordering/carry_out, ordering/pool

// The next line has the compiler prove every guard in the package, such as the test that an index
// is in range. `must not panic` would go too far, since it would also cover a caller's `make`.
//
// A user's build proves the guards again for the user's own types, and a public library's does so
// without `stet prove`. So `stet check` has to prove each one by itself, or users can't release.
// Give it what it lacks in a plain `require`, a `where` or a short claim, or else call `ruled_out`.
must only panic explicitly

// Stands in for `never` on a line that only `stet prove` can show isn't reached. `never` would
// leave a guard there. This is an explicit panic, the package's only one, and is proved never to be
// called.
fn ruled_out() -> never {
  proved require false

  panic("jointed reached a line that its proofs rule out")
}

// `joints[i]` follows `items[i]`. If the last item has a joint, that's the trailing joint.
pub type Sequence<Item: Owned, Joint: Owned> {
  pub readonly items: List<Item>,
  pub readonly joints: List<Joint>,
} where items.size - 1 <= joints.size <= items.size

// The numbers of items and joints that `from_parts` couldn't make alternate.
pub data Mismatch { items: Size, joints: Size }

Mismatch is Shown {
  fn text(self) -> Text {
    "{@items.with_noun("item", "items")} can't alternate with {@joints.with_noun("joint", "joints")}"
  }
}

// An empty sequence can't have a trailing joint, since it would then begin with a joint.
pub data NoItems {}

NoItems is Shown {
  fn text(self) -> Text { "a trailing joint needs an item to follow" }
}

pub fn Sequence.new() -> Sequence<Item, Joint> {
  claim result.items.is_empty() and result.joints.is_empty()

  Sequence { items: [], joints: [] }
}

// Takes a joint for each pair of neighbors, and optionally one more to trail.
pub fn Sequence.from_parts(
  take items: List<Item>,
  take joints: List<Joint>,
) -> Sequence<Item, Joint> fails Mismatch {
  claim succeeds == (old joints.size == old items.size or old joints.size == old items.size - 1)
  claim if succeeds {
    identical(result.items, old items) and identical(result.joints, old joints)
  }

  claim if fails Mismatch(sizes) {
    sizes.items == old items.size and sizes.joints == old joints.size
  }

  if joints.size < items.size - 1 or joints.size > items.size {
    fail Mismatch { items: items.size, joints: joints.size }
  }

  Sequence { items, joints }
}

// Asks `make` for a joint between each pair of neighbors. The result has no trailing joint.
pub fn Sequence.connect<Item: Owned, Joint: Owned, E>(
  take items: List<Item>,
  make: fn(Item, read Item?) -> Joint fails E,
) -> Sequence<Item, Joint> fails E {
  claim fails == (request failed)
  claim if succeeds {
    identical(result.items, old items) and not result.has_trailing()
  }

  claim if succeeds { request.calls.size == result.joints.size }
  claim if succeeds {
    every at in 0..result.joints.size { result.is_newly_made(at) }
  }

  joints = List.filled_by(max(items.size - 1, 0), at => request(items[at], items[at + 1], make))
  Sequence { items, joints }
}

// Returns the items and the joints, without copying them.
pub fn Sequence.into_parts(take self) -> (List<Item>, List<Joint>) {
  claim identical(result.0, old @items) and identical(result.1, old @joints)

  Sequence { items, joints } = take self
  (items, joints)
}

// Returns the item itself, so `if edit route.item(2) is some(stop)` can change it in place. Its
// joints stay as they are.
pub fn Sequence.item(self, at: Int) -> edit Item? { @items.get(at) }

// Returns the joint that follows the item at `at`, which can be changed in place too.
pub fn Sequence.joint_after(self, at: Int) -> edit Joint? { @joints.get(at) }

pub fn Sequence.trailing(self) -> edit Joint? { @joints.get(@items.size - 1) }

pub fn Sequence.has_trailing(self) -> Bool {
  claim result == (@trailing() is not none)

  @items.size > 0 and @joints.size == @items.size
}

// Removes the trailing joint and returns it, if there is one.
pub fn Sequence.remove_trailing(edit self) -> Joint? {
  claim identical(@items, old @items) and not @has_trailing()
  claim identical(old @joints, if result is some(joint) { @joints + [joint] } else { @joints })

  if @has_trailing() { @joints.pop() } else { none }
}

// Puts a joint after the last item, and returns the trailing joint that it replaces.
pub fn Sequence.set_trailing(edit self, take joint: Joint) -> Joint? fails NoItems {
  claim fails == (old @items.size == 0)
  claim identical(@items, old @items)
  claim if succeeds {
    identical(@joints, (old @joints)[..@items.size - 1] + [old joint])
      and identical(result, (old self).trailing())
  }

  if @items.is_empty() { fail NoItems {} }
  replaced = @remove_trailing()
  @joints.push(joint)
  replaced
}
