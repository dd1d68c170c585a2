import jointed { Policy }
import ./notation { add, make, outcome, parse, policies }

fn reverse_all(text: Str, policy: Policy<Text>) -> Text {
  var words = parse(text)
  discarded = words.reverse(policy, make)
  outcome(words, discarded)
}

fn reverse_range(text: Str, start: Int, end: Int, policy: Policy<Text>) -> Text {
  var words = parse(text)
  discarded = words.reverse_range(start, end, policy, make)
  outcome(words, discarded)
}

test "reversed items are still neighbors, and keep their joints" {
  expect reverse_all("a 1 b 2 c", each(policies)) == "c 2 b 1 a"
}

test "the joints around a reversed run are reused, unless new ones are wanted" {
  reusing: Policy<Text> = each(:keep_left, :keep_right, :merge(add))
  expect reverse_range("a 1 b 2 c 3 d", 1, 3, reusing) == "a 1 c 2 b 3 d"
  expect reverse_all("a 1 b 2", reusing) == "b 1 a 2"
  expect reverse_range("a 1 b 2 c 3 d", 1, 3, :make_new) == "a (ac) c 2 b (bd) d / 1 3"
  expect reverse_all("a 1 b 2", :make_new) == "b 1 a (a$) / 2"
}

test "reversing fewer than two items changes nothing" {
  policy = each(policies)
  expect reverse_range("a 1 b 2 c", 1, each(1, 2), policy) == "a 1 b 2 c"
  expect reverse_all("", policy) == "" and reverse_all("a 1", policy) == "a 1"
}
