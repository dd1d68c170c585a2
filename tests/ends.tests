import jointed { Policy }
import ./notation { add, make, outcome, parse, policies, show }

fn join(left: Str, right: Str, policy: Policy<Text>) -> Text {
  var appended = parse(left), prepended = parse(right)
  discarded = appended.append(parse(right), policy, make)
  expect prepended.prepend(parse(left), policy, make) == discarded
  expect prepended == appended
  outcome(appended, discarded)
}

fn split(text: Str, at: Int) -> (Text, Text) {
  var left = parse(text)
  right = left.split_off(at)
  (show(left), show(right))
}

test "joining reuses a trailing joint, unless a new one is wanted" {
  expect join("a 1", "b 2 c", each(:keep_left, :keep_right, :merge(add))) == "a 1 b 2 c"
  expect join("a 1", "b 2 c", :make_new) == "a (ab) b 2 c / 1"
  expect join("a", "b 2", each(policies)) == "a (ab) b 2"
}

test "appending to a round trip leaves it open, and inserting at its end keeps it closed" {
  (policy, appended, inserted): (Policy<Text>, Text, Text) = each(
    (:keep_left, "a 1 b 2 c", "a 1 b 2 c (c$)"),
    (:merge(add), "a 1 b 2 c", "a 1 b 2 c (c$)"),
    (:keep_right, "a 1 b 2 c", "a 1 b (bc) c 2"),
    (:make_new, "a 1 b (bc) c / 2", "a 1 b (bc) c (c$) / 2"),
  )

  expect join("a 1 b 2", "c", policy) == appended

  var words = parse("a 1 b 2")
  discarded = words.insert_all(2, parse("c"), policy, make)
  expect outcome(words, discarded) == inserted
}

test "joining an empty sequence changes nothing" {
  text = each("", "a", "a 1")
  policy = each(policies)
  expect join(text, "", policy) == text and join("", text, policy) == text
}

test "splitting leaves the joint at the cut trailing" {
  expect split("a 1 b", 0) == ("", "a 1 b")
  expect split("a 1 b 2", 1) == ("a 1", "b 2")
  expect split("a 1 b", 2) == ("a 1 b", "")
  expect split("a 1 b 2", 2) == ("a 1 b 2", "")
  expect split("", 0) == ("", "")
}

test "a sequence can be built an item at a time" {
  var words = parse("")
  for item in ["a", "b", "c"] { expect words.push(item, :keep_left, make) == [] }
  expect show(words) == "a (ab) b (bc) c"
}
