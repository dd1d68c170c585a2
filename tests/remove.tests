import jointed { Policy }
import ./notation { add, make, outcome, parse, policies, show }

fn remove(text: Str, at: Int, policy: Policy<Text>) -> (Text, Text) {
  var words = parse(text)
  (item, discarded) = words.remove(at, policy, make)
  (item, outcome(words, discarded))
}

fn cut(text: Str, start: Int, end: Int, policy: Policy<Text>) -> (Text, Text) {
  var words = parse(text)
  (run, discarded) = words.cut(start, end, policy, make)
  (show(run), outcome(words, discarded))
}

test "the policy says which joint closes the gap" {
  expect remove("a 1 b 2 c", 1, :keep_left) == ("b", "a 1 c / 2")
  expect remove("a 1 b 2 c", 1, :keep_right) == ("b", "a 2 c / 1")
  expect remove("a 1 b 2 c", 1, :merge(add)) == ("b", "a 1+2 c")
  expect remove("a 1 b 2 c", 1, :make_new) == ("b", "a (ac) c / 1 2")
}

test "an item at a bare end loses its one joint under any policy" {
  policy = each(policies)
  expect remove("a 1 b 2 c", 0, policy) == ("a", "b 2 c / 1")
  expect remove("a 1 b 2 c", 2, policy) == ("c", "a 1 b / 2")
  expect remove("a", 0, policy) == ("a", "")
}

test "there's a trailing joint until the last item goes" {
  expect remove("a 1 b 2", 1, :keep_left) == ("b", "a 1 / 2")
  expect remove("a 1 b 2", 1, :keep_right) == ("b", "a 2 / 1")
  expect remove("a 1 b 2", 1, :merge(add)) == ("b", "a 1+2")
  expect remove("a 1 b 2", 1, :make_new) == ("b", "a (a$) / 1 2")
  expect remove("a 1", 0, each(policies)) == ("a", " / 1")
}

test "a run that's cut out takes its inner joints along" {
  expect cut("a 1 b 2 c 3 d", 1, 3, :merge(add)) == ("b 2 c", "a 1+3 d")
  expect cut("a 1 b 2 c 3 d", 0, 2, :keep_right) == ("a 1 b", "c 3 d / 2")
  expect cut("a 1 b 2 c 3 d", 2, 4, :keep_left) == ("c 3 d", "a 1 b / 2")
  expect cut("a 1 b 2", 0, 2, :keep_left) == ("a 1 b", " / 2")
}

expect cut("a 1 b", 1, 1, each(policies)) == ("", "a 1 b")
