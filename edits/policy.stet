// What the edits share. Each asks for all of its new joints before it changes anything, so that a
// `make` that fails leaves the sequence as it was.

part of jointed

// Decides the joint between two items that an edit makes into neighbors. Where there's a trailing
// joint, the end of the sequence counts as a neighbor too.
// - `:keep_left`: the item on the left keeps the joint that followed it.
// - `:keep_right`: the item on the right keeps the joint that led to it.
// - `:merge(combine)`: where items are taken out from between two joints, those become
//   `combine(left, right)`. `filter` and `rearrange` merge the joints between the removed items
//   too, from the first to the last. Elsewhere there's nothing to merge, and it acts as
//   `:keep_left`.
// - `:make_new`: the joint is newly made.
//
// If the joint that one of the first three wants isn't available, it takes one that the edit would
// otherwise discard, and only then asks for a new one.
pub type Policy<Joint: Owned> =
  | keep_left
  | keep_right
  | merge(fn(take Joint, take Joint) -> Joint)
  | make_new

// A claim can't name the calls of a parameter, so the edits only call `make` through this.
fn request<Item: Owned, Joint: Owned, E>(
  left: Item,
  right: read Item?,
  make: fn(Item, read Item?) -> Joint fails E,
) -> Joint fails E {
  make(left, right)
}

// Whether this edit had the joint at `at` made for the items that are now on each side of it.
spec fn Sequence.is_newly_made(self, at: Int) -> Bool {
  any request<Item, Joint>(left, right) returned joint { @links(at, left, joint, right) }
}

// Whether each joint that this edit asked for is now between the items that it was made for.
spec fn Sequence.uses_every_request(self) -> Bool {
  every request<Item, Joint>(left, right) returned joint {
    any at in 0..@joints.size { @links(at, left, joint, right) }
  }
}

spec fn Sequence.links(self, at: Int, left: Item, joint: Joint, right: read Item?) -> Bool {
  0 <= at < @joints.size
    and identical(@items[at], left)
    and identical(@joints[at], joint)
    and identical(right, @items.get(at + 1))
}
