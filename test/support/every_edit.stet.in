import local/jointed { Policy, Sequence }

fn keep_first<Joint: Owned>(take left: Joint, take _right: Joint) -> Joint { left }

// Makes every edit, and returns whether they left the two items that they should. Each position is
// tested first, so that this can be part of a program that says `must not panic`.
fn use_every_edit<Item: Owned, Joint: Owned, K: Ordered>(
  item: fn() -> Item,
  joint: fn() -> Joint,
  key: fn() -> K,
) -> Bool {
  policy: Policy<Joint> = :merge(keep_first<Joint>)
  var all = Sequence<Item, Joint>.connect(List.filled_by(6, _ => item()), (_, _) => joint())
  _ = all.push(item(), policy, (_, _) => joint())
  _ = all.insert(0, item(), policy, (_, _) => joint())
  if all.items.size > 2 { _ = all.remove(1, policy, (_, _) => joint()) }
  if all.items.size > 2 { _ = all.move(0, 2, policy, (_, _) => joint()) }
  if all.items.size > 3 { _ = all.move_range(0, 2, 1, policy, (_, _) => joint()) }
  if all.items.size > 4 { _ = all.swap(0, 4, policy, (_, _) => joint()) }
  if all.items.size > 2 { _ = all.reverse_range(0, 2, policy, (_, _) => joint()) }
  _ = all.reverse(policy, (_, _) => joint())
  if all.items.size > 2 {
    (run, _) = all.cut(1, 3, policy, (_, _) => joint())
    _ = all.insert_all(0, run, policy, (_, _) => joint())
  }

  if all.items.size > 2 { _ = all.append(all.split_off(2), policy, (_, _) => joint()) }
  if all.items.size > 2 { _ = all.prepend(all.split_off(2), policy, (_, _) => joint()) }
  _ = all.sort_by(_ => key(), policy, (_, _) => joint())
  _ = all.filter(_ => true, policy, (_, _) => joint())
  (removed, _) = all.rearrange([6, 0], policy, (_, _) => joint()) catch _ { return false }
  all.items.size == 2 and removed.size == 5
}
