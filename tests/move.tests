import jointed { Policy }
import ./notation { Recorder, add, five, make, outcome, parse, policies }

fn move(text: Str, at: Int, to: Int, policy: Policy<Text>) -> Text {
  var words = parse(text)
  discarded = words.move(at, to, policy, make)
  outcome(words, discarded)
}

fn move_range(text: Str, start: Int, end: Int, to: Int, policy: Policy<Text>) -> Text {
  var words = parse(text)
  discarded = words.move_range(start, end, to, policy, make)
  outcome(words, discarded)
}

test "an item moves to the right" {
  expect move(five, 1, 3, :keep_left) == "a 1 c 3 d 4 b 2 e"
  expect move(five, 1, 3, :keep_right) == "a 2 c 3 d 1 b 4 e"
  expect move(five, 1, 3, :merge(add)) == "a 1+2 c 3 d 4 b (be) e"
  expect move(five, 1, 3, :make_new) == "a (ac) c 3 d (db) b (be) e / 1 2 4"
}

test "an item moves to the left" {
  expect move(five, 3, 1, :keep_left) == "a 1 d 4 b 2 c 3 e"
  expect move(five, 3, 1, :keep_right) == "a 3 d 1 b 2 c 4 e"
  expect move(five, 3, 1, :merge(add)) == "a 1 d (db) b 2 c 3+4 e"
  expect move(five, 3, 1, :make_new) == "a (ad) d (db) b 2 c (ce) e / 1 3 4"
}

test "a joint that an end has no use for is reused where one is needed" {
  expect move("a 1 b 2 c", 0, 2, each(:keep_left, :keep_right, :merge(add))) == "b 2 c 1 a"
  expect move("a 1 b 2 c", 2, 0, each(:keep_left, :keep_right, :merge(add))) == "c 2 a 1 b"
}

test "an item that moves by one place keeps its joint with the one that it passes" {
  expect move(five, 1, 2, each(:keep_left, :keep_right, :merge(add))) == "a 1 c 2 b 3 d 4 e"
  expect move(five, 2, 1, :make_new) == "a (ac) c 2 b (bd) d 4 e / 1 3"
}

test "a run takes its inner joints along" {
  expect move_range(five, 1, 3, 3, :merge(add)) == "a 1+3 d 4 e (eb) b 2 c"
  expect move_range("a 1 b 2 c 3", 0, 2, 1, :keep_left) == "c 3 a 1 b 2"
  expect move_range("a 1 b 2 c 3", 0, 2, 1, :keep_right) == "c 2 a 1 b 3"
}

test "a move that goes nowhere changes nothing" {
  policy = each(policies)
  expect move(five, 2, 2, policy) == five and move_range(five, 1, 1, 4, policy) == five
}

// Users aren't promised this order, but it shouldn't change by accident.
test "a move asks for its two outer joints, and then for the one between them" {
  var words = parse(five), recorder = Recorder {}
  discarded = words.move(1, 3, :make_new, (left, right) => recorder.make(left, right))
  expect outcome(words, discarded) == "a (ac) c 3 d (db) b (be) e / 1 2 4"
  expect recorder.requested == ["(ac)", "(be)", "(db)"]
}
