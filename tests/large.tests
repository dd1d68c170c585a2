// A wasteful edit would give the same answers, so only its time or its memory shows it.
import jointed { Policy, Sequence }
import tasks

const size = 1_000_000
const rounds = 20_000

fn unit(_left: Int, _right: read Int?) -> Int { 1 }
fn larger(left: Int, right: Int) -> Int { max(left, right) }

// This takes well under a second. If each edit shifted the rest, it would run out of time.
test "short moves and reversals, and edits at the end, stay quick on a million items" {
  policy: Policy<Int> = each(:keep_left, :keep_right, :merge(larger), :make_new)
  items = List.filled_by(size, n => n)
  var numbers = Sequence<Int, Int>.connect(items, unit)
  for _ in 0..rounds {
    _ = numbers.move(1, 3, policy, unit)
    _ = numbers.move(3, 1, policy, unit)
    _ = numbers.reverse_range(1, 4, policy, unit)
    _ = numbers.reverse_range(1, 4, policy, unit)
    _ = numbers.push(size, policy, unit)
    _ = numbers.remove(size, policy, unit)
  }

  expect numbers.items == items and numbers.joints.size == size - 1
}

// These items and their joints take 320 kB. That leaves plenty of room to edit them, but not for
// each of a hundred edits to leave a list of that length behind.
const long = 20_000
const limits = tasks.Limits { memory: 4_000_000 }

test "a joint that a long cut discards doesn't hold on to the run's memory" {
  kept = tasks.isolated(limits, f: () => {
    var numbers = Sequence<Int, Int>.connect(List.filled(long, 0), unit)
    var history = List<List<Int>>()
    for _ in 0..100 {
      (run, discarded) = numbers.cut(1, long - 1, :keep_left, unit)
      _ = numbers.insert_all(1, run, :keep_left, unit)
      history.push(discarded)
    }

    history.sum(joints => joints.size)
  })

  expect kept == 100
}
