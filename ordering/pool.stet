// A pool lets values that can't be copied be taken out in any order, without shifting the others.
// It's a list in which each value that's been taken leaves a none.

part of jointed

fn into_pool<T: Owned>(take values: List<T>) -> List<T?> {
  claim result.size == old values.size and identical(present(result), old values)
  claim every at, entry in result { entry is some(value) and identical(value, (old values)[at]) }

  var pool = List<T?>()
  for value in take values { pool.push(some(value)) }
  pool
}

fn take_from<T: Owned>(edit pool: List<T?>, at: Int) -> T {
  proved require 0 <= at < pool.size, pool[at] is not none

  claim identical(pool, (old pool).with_item_at(at, none))
  claim (old pool)[at] is some(value) and identical(result, value)
  claim is_permutation(present(pool) + [result], present(old pool))

  prove identical(
    present(pool),
    present(pool[..at]) + present([pool[at]]) + present(pool[at + 1..]),
  )
  edit entry = pool.get(at) else ruled_out()
  value = entry.take() else ruled_out()
  prove identical(present(pool), present((old pool)[..at]) + present((old pool)[at + 1..]))
  value
}

// These get a list of their own, so that a few of them don't hold on to the whole pool's memory.
fn leftovers<T: Owned>(take pool: List<T?>) -> List<T> {
  claim identical(result, present(old pool))

  var values = List<T>()
  for entry in take pool {
    if take entry is some(value) { values.push(value) }
  }

  values
}

spec fn present<T: Owned>(pool: [T?]) -> [T] {
  pool.flat_map(entry => if entry is some(value) { [value] } else { [] })
}

// Whether what's left in the pool is where it was in `values`.
spec fn is_pool_of<T: Owned>(pool: [T?], values: [T]) -> Bool {
  pool.size == values.size and every at, entry in pool {
    if entry is some(value) { identical(value, values[at]) }
  }
}

// The values whose positions pass the test, in order.
spec fn picked<T: Owned>(values: [T], is_picked: fn(Int) -> Bool) -> [T] {
  if values.is_empty() { return [] }
  last = values.size - 1
  picked(values[..last], is_picked) + if is_picked(last) { [values[last]] } else { [] }
}

proof fn what_is_present<T: Owned>(pool: [T?], values: [T], is_left: fn(Int) -> Bool) {
  require is_pool_of(pool, values), every at, entry in pool { (entry is not none) == is_left(at) }

  claim identical(present(pool), picked(values, is_left))

  if not pool.is_empty() {
    what_is_present(pool[..pool.size - 1], values[..pool.size - 1], is_left)
  }
}
