import jointed { Policy }
import ./notation { Recorder, add, make, outcome, parse, policies }

fn insert(text: Str, at: Int, policy: Policy<Text>) -> Text {
  var words = parse(text)
  discarded = words.insert(at, "x", policy, make)
  outcome(words, discarded)
}

fn insert_all(text: Str, at: Int, run: Str, policy: Policy<Text>) -> Text {
  var words = parse(text)
  discarded = words.insert_all(at, parse(run), policy, make)
  outcome(words, discarded)
}

test "the policy says which side keeps the joint that an item splits" {
  expect insert("a 1 b", 1, :keep_left) == "a 1 x (xb) b"
  expect insert("a 1 b", 1, :keep_right) == "a (ax) x 1 b"
  expect insert("a 1 b", 1, :merge(add)) == "a 1 x (xb) b"
  expect insert("a 1 b", 1, :make_new) == "a (ax) x (xb) b / 1"
}

test "at a bare end there's no joint to reuse" {
  policy = each(policies)
  expect insert("", 0, policy) == "x"
  expect insert("a 1 b", 0, policy) == "x (xa) a 1 b"
  expect insert("a 1 b", 2, policy) == "a 1 b (bx) x"
}

test "a sequence with a trailing joint still has one after an item is added" {
  expect insert("a 1", 1, :keep_left) == "a 1 x (x$)"
  expect insert("a 1", 1, :keep_right) == "a (ax) x 1"
  expect insert("a 1", 1, :make_new) == "a (ax) x (x$) / 1"
}

test "a run's trailing joint saves making one" {
  expect insert_all("a 1 b", 1, "x 8 y 9", :keep_left) == "a 1 x 8 y 9 b"
  expect insert_all("a 1 b", 1, "x 8 y 9", :keep_right) == "a 9 x 8 y 1 b"
  expect insert_all("a 1 b", 0, "x 8 y 9", :keep_right) == "x 8 y 9 a 1 b"
  expect insert_all("a 1 b", 1, "x 8 y 9", :make_new) == "a (ax) x 8 y (yb) b / 1 9"
}

expect insert_all("a 1", 1, "x 9", :make_new) == "a (ax) x 9 / 1"
expect insert_all("a 1 b", 1, "", each(policies)) == "a 1 b"

test "a copy of a sequence can be inserted into it" {
  var words = parse("a 1 b 2"), recorder = Recorder {}
  discarded =
    words.insert_all(1, copy words, :keep_right, (left, right) => recorder.make(left, right))
  expect outcome(words, discarded) == "a 2 a 1 b 1 b 2" and recorder.requested.is_empty()
}
