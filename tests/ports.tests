// A `make` may ask an outside service for its joints, and so may wait in the middle of an edit.
import tasks
import ./notation { five, make, outcome, parse, show, shuffled, six }

// Takes a second over each joint, and gives up if it's interrupted.
fn make_slowly(left: Text, right: read Text?) -> Text {
  if tasks.sleep(1s) is not :woke { fail NoAnswer {} }
  make(left, right)
}

test "make can wait for its joints" {
  var words = parse(five)
  discarded = words.move(1, 3, :make_new, make_slowly)
  expect outcome(words, discarded) == "a (ac) c 3 d (db) b (be) e / 1 2 4"
}

test "an edit whose time runs out at any of its three requests changes nothing" {
  var words = parse(five)
  time = each(0.5s, 1.5s, 2.5s)
  expect tasks.within(time, () => words.move(1, 3, :make_new, make_slowly)) fails NoAnswer {}
  expect show(words) == five
}

test "a swap whose time runs out at any of its four requests changes nothing" {
  var words = parse(six)
  time = 0.5s + 1s * each(0..4)
  expect tasks.within(time, () => words.swap(1, 4, :make_new, make_slowly)) fails NoAnswer {}
  expect show(words) == six
}

fn look_up_slowly(item: Text) -> Text {
  if tasks.sleep(1s) is not :woke { fail NoAnswer {} }
  item
}

test "a test and a key can wait too" {
  var words = parse(five)
  _ = words.rearrange([4, 0, 3, 1, 2], :make_new, make_slowly)
  _ = words.filter(item => look_up_slowly(item) != "d", :make_new, make_slowly)
  discarded = words.sort_by(look_up_slowly, :make_new, make_slowly)
  expect outcome(words, discarded) == "a (ab) b 2 c (ce) e / (ea)"
}

test "a filter or a sort whose time runs out at any item or request changes nothing" {
  var words = parse(shuffled)
  time = 0.5s + 1s * each(0..6)
  expect tasks.within(
    time,
    () => words.filter(item => look_up_slowly(item) != "a", :make_new, make_slowly),
  ) fails NoAnswer {}
  expect tasks.within(
    time,
    () => words.sort_by(look_up_slowly, :make_new, make_slowly),
  ) fails NoAnswer {}
  expect show(words) == shuffled
}
