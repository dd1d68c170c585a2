part of jointed

// Decides the joint between two items that an edit makes into neighbors. Where there's a trailing
// joint, the end of the sequence counts as a neighbor too.
// - `:keep_left`: the item on the left keeps the joint that followed it.
// - `:keep_right`: the item on the right keeps the joint that led to it.
// - `:merge(combine)`: where items are taken out from between two joints, those become
//   `combine(left, right)`. `filter` and `rearrange` merge the joints between the removed items
//   too, from the first to the last. Elsewhere there's nothing to merge, and it acts as
//   `:keep_left`.
// - `:make_new`: the joint is newly made.
//
// If the joint that one of the first three wants isn't available, it takes one that the edit would
// otherwise discard, and only then asks for a new one.
pub type Policy<Joint: Owned> =
  | keep_left
  | keep_right
  | merge(fn(take Joint, take Joint) -> Joint)
  | make_new
