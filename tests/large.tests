// An edit that touched the whole sequence would give the same answers, so only its time shows it.
import jointed { Policy, Sequence }

const size = 1_000_000
const rounds = 20_000

fn unit(_left: Int, _right: read Int?) -> Int { 1 }
fn larger(left: Int, right: Int) -> Int { max(left, right) }

// This takes well under a second. If each edit shifted the rest, it would run out of time.
test "short moves and reversals, and edits at the end, stay quick on a million items" {
  policy: Policy<Int> = each(:keep_left, :keep_right, :merge(larger), :make_new)
  items = List.filled_by(size, n => n)
  var numbers = Sequence<Int, Int>.connect(items, unit)
  for _ in 0..rounds {
    _ = numbers.move(1, 3, policy, unit)
    _ = numbers.move(3, 1, policy, unit)
    _ = numbers.reverse_range(1, 4, policy, unit)
    _ = numbers.reverse_range(1, 4, policy, unit)
    _ = numbers.push(size, policy, unit)
    _ = numbers.remove(size, policy, unit)
  }

  expect numbers.items == items and numbers.joints.size == size - 1
}
