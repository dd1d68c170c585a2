import jointed { BadPosition, Policy }
import ./notation { Recorder, add, bracket, make, outcome, parse, policies, show, six }

// Returns the removed items, and the sequence with what it discarded.
fn rearrange(text: Str, order: [Int], policy: Policy<Text>) -> (Text, Text) {
  var words = parse(text)
  (removed, discarded) = words.rearrange(order, policy, make)
  (removed.join(" "), outcome(words, discarded))
}

test "the policy chooses the joints of items in a new order" {
  order = [5, 2, 0, 4, 3]
  expect rearrange(six, order, :keep_left) == ("b", "f 2 c 3 a 1 e 4 d / 5")
  expect rearrange(six, order, :keep_right) == ("b", "f 2 c 1 a 3 e 4 d / 5")
  expect rearrange(six, order, :merge(add)) == ("b", "f 3 c 1+2 a 5 e 4 d")
  expect rearrange(six, order, :make_new) == ("b", "f (fc) c (ca) a (ae) e 4 d / 1 2 3 5")
}

test "what's removed and discarded comes back in its old order" {
  expect rearrange(six, [4, 1], :make_new) == ("a c d f", "e (eb) b / 1 2 3 4 5")
  expect rearrange("a 1 b 2", [], each(policies)) == ("a b", " / 1 2")
}

test "joints merge in their old order, even if their items are now the other way round" {
  expect rearrange("a 1 b 2 c 3 d 4", [3, 0], :merge(bracket)) == ("b c", "d ((1+2)+3) a 4")
}

test "a list is refused for its first bad position, before anything is asked for or changed" {
  text = each("a 1 b 2 c", "a 1 b 2 c 3")
  cases: List<(List<Int>, BadPosition)> = [
    ([2, 0, 2, 7], :repeated(2)),
    ([1, 3, 1], :out_of_range(3)),
    ([-1], :out_of_range(-1)),
    ([0, 1, 1, 0], :repeated(1)),
    ([2, 1, 0, 0], :repeated(0)),
    ([7, 7], :out_of_range(7)),
    ([0, Int.max_value()], :out_of_range(Int.max_value())),
    ([0, Int.min_value()], :out_of_range(Int.min_value())),
  ]

  (order, problem) = each(cases)
  policy = each(policies)
  var words = parse(text), recorder = Recorder {}
  expect words.rearrange(
    order,
    policy,
    (left, right) => recorder.make(left, right),
  ) fails BadPosition(problem)
  expect show(words) == text and recorder.requested.is_empty()
}

expect rearrange("", [0], each(policies)) fails :out_of_range(0)
expect "{BadPosition.out_of_range(-1)}" == "position -1 is out of range"
expect "{BadPosition.repeated(2)}" == "position 2 is repeated"
