import jointed { Policy }
import ./notation { NoJoint, Recorder, add, five, make, outcome, parse, policies, show, six }

// Swaps two items, and checks that the order of their positions makes no difference.
fn swapped(text: Str, first: Int, second: Int, policy: Policy<Text>) -> Text {
  var words = parse(text), other = parse(text)
  discarded = words.swap(first, second, policy, make)
  expect other.swap(second, first, policy, make) == discarded
  expect other == words
  outcome(words, discarded)
}

test "each item takes along the joint that the policy chooses" {
  expect swapped(six, 1, 4, each(:keep_left, :merge(add))) == "a 1 e 5 c 3 d 4 b 2 f"
  expect swapped(six, 1, 4, :keep_right) == "a 4 e 2 c 3 d 1 b 5 f"
  expect swapped(six, 1, 4, :make_new) == "a (ae) e (ec) c 3 d (db) b (bf) f / 1 2 4 5"
}

test "the first item has no joint before it, so the other leaves its own behind" {
  expect swapped(five, 0, 3, each(:keep_left, :merge(add))) == "d 4 b 2 c 3 a 1 e"
  expect swapped(five, 0, 3, :keep_right) == "d 1 b 2 c 3 a 4 e"
  expect swapped(five, 0, 3, :make_new) == "d (db) b 2 c (ca) a (ae) e / 1 3 4"
}

test "the last item has no joint after it, so the other leaves its own behind" {
  expect swapped(five, 1, 4, each(:keep_left, :merge(add))) == "a 1 e 2 c 3 d 4 b"
  expect swapped(five, 1, 4, :keep_right) == "a 4 e 2 c 3 d 1 b"
  expect swapped(five, 1, 4, :make_new) == "a (ae) e (ec) c 3 d (db) b / 1 2 4"
}

test "a trailing joint is taken along or made again like any other" {
  trailing = "a 1 b 2 c 3 d 4 e 5"
  expect swapped(trailing, 1, 4, each(:keep_left, :merge(add))) == "a 1 e 5 c 3 d 4 b 2"
  expect swapped(trailing, 1, 4, :keep_right) == "a 4 e 2 c 3 d 1 b 5"
  expect swapped(trailing, 1, 4, :make_new) == "a (ae) e (ec) c 3 d (db) b (b$) / 1 2 4 5"
}

test "neighbors that are swapped keep the joint between them" {
  expect swapped(five, 1, 2, each(:keep_left, :keep_right, :merge(add))) == "a 1 c 2 b 3 d 4 e"
  expect swapped(five, 1, 2, :make_new) == "a (ac) c 2 b (bd) d 4 e / 1 3"
  expect swapped("a 1 b", 0, 1, each(policies)) == "b 1 a"
}

test "items that are swapped around a third keep their joints with it" {
  expect swapped(five, 1, 3, each(:keep_left, :keep_right, :merge(add))) == "a 1 d 3 c 2 b 4 e"
  expect swapped(five, 1, 3, :make_new) == "a (ad) d 3 c 2 b (be) e / 1 4"
  expect swapped("a 1 b 2 c", 0, 2, each(policies)) == "c 2 b 1 a"
}

test "swapping a position with itself changes nothing, and asks for no joint" {
  var words = parse("a 1 b 2 c"), recorder = Recorder {}
  discarded = words.swap(1, 1, each(policies), (left, right) => recorder.make(left, right))
  expect outcome(words, discarded) == "a 1 b 2 c" and recorder.requested.is_empty()
}

test "joints are asked for from left to right, and a failure of any changes nothing" {
  wanted: List<Text> = ["(ae)", "(ec)", "(db)", "(bf)"]
  at = each(0..4)
  (first, second) = each((1, 4), (4, 1))
  refused = wanted[at]
  var words = parse(six), recorder = Recorder { refused }
  expect words.swap(
    first,
    second,
    :make_new,
    (left, right) => recorder.make(left, right),
  ) fails NoJoint { wanted: refused }

  expect show(words) == six and recorder.requested == wanted[..at + 1]
}

test "equal items go by their positions" {
  alike = "a 1 a 2 a 3 a 4 a 5 a"
  expect swapped(alike, 1, 4, :keep_left) == "a 1 a 5 a 3 a 4 a 2 a"
  expect swapped(alike, 1, 4, :make_new) == "a (aa) a (aa) a 3 a (aa) a (aa) a / 1 2 4 5"
}
